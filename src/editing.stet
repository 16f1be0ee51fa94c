// What has to be left of a document when scenes are dropped. Like the player, this is only for
// claims.
import ./document { Scene }

pub spec fn is_dropped(dropped: [Scene], frame: Int) -> Bool {
  any scene in dropped { scene.start <= frame < scene.end }
}

// How many of the frames before this one are kept, which is where it lands.
pub spec fn kept_before(dropped: [Scene], frame: Int) -> Int {
  decreases frame

  if frame <= 0 { return 0 }
  kept_before(dropped, frame - 1) + if is_dropped(dropped, frame - 1) { 0 } else { 1 }
}
