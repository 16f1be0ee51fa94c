// What a retimed document has to be, in terms of the original. Like the player, this is only for
// claims.
import ./curves { are_close, value_at }
import ./document { Caption, Document, Frame, Keyframe, Placement, Protection, Timeline, Track }
import ./pacing { Pacing }
import ./player { Route, are_rising, follow, is_protected, is_protected_edge, is_well_formed }

// Whether `after` plays just what `before` does, at the frames that `pacing` gives. Each appearance
// of a clip is judged by itself, so it doesn't matter which of them share a timeline.
pub spec fn is_retiming(before: Document, after: Document, pacing: Pacing) -> Bool {
  is_well_formed(before)
    and is_well_formed(after)
    and after.fps == before.fps
    and pacing.keeps_rules(before)
    and keeps_scenes(before, after, pacing)
    and every route: Route {
      match (follow(before, route), follow(after, route)) {
        (some(was), some(now)) => now.start == pacing.at(was.start)
          and View { document: before, pacing, start: was.start }.has_timeline(
            before.timelines[was.position],
            after.timelines[now.position],
          )
        (none, none) => true
        else => false
      }
    }
}

// A scene with no frames is one that was dropped.
pub spec fn keeps_scenes(before: Document, after: Document, pacing: Pacing) -> Bool {
  kept = before.optional.filter(scene => scene.start < scene.end)
  after.optional.size == kept.size and every at, scene in kept {
    after.optional[at].name == scene.name
      and after.optional[at].start == pacing.at(scene.start)
      and after.optional[at].end == pacing.at(scene.end)
  }
}

// One appearance of a timeline: the old frame at which it starts, and the retiming that it's in.
pub spec data View { document: Document, pacing: Pacing, start: Int }

// Where a frame of the old timeline lands on the new one.
pub spec fn View.new_frame(self, frame: Int) -> Int { @pacing.distance(@start, @start + frame) }

pub spec fn View.has_timeline(self, was: Timeline, now: Timeline) -> Bool {
  now.frames == @new_frame(was.frames)
    and @has_tracks(was.tracks, now.tracks)
    and @has_clips(was.clips, now.clips)
    and @has_texts(was.texts, now.texts)
    and @has_protections(was.protected, now.protected)
}

spec fn View.has_tracks(self, was: [Track], now: [Track]) -> Bool {
  now.size == was.size and every at, track in was { @has_track(track, now[at]) }
}

spec fn View.has_clips(self, was: [Placement], now: [Placement]) -> Bool {
  now.size == was.size and every at, placement in was {
    now[at].layer == placement.layer and now[at].start == @new_frame(placement.start)
  }
}

spec fn View.has_texts(self, was: [Caption], now: [Caption]) -> Bool {
  now.size == was.size and every at, text in was {
    now[at].layer == text.layer
      and now[at].words == text.words
      and now[at].minimum == text.minimum
      and now[at].start == @new_frame(text.start)
      and now[at].end == @new_frame(text.end)
  }
}

spec fn View.has_protections(self, was: [Protection], now: [Protection]) -> Bool {
  now.size == was.size and every at, span in was {
    now[at].name == span.name
      and now[at].start == @new_frame(span.start)
      and now[at].end == @new_frame(span.end)
  }
}

pub spec fn View.has_track(self, was: Track, now: Track) -> Bool {
  opaque
  now.layer == was.layer
    and now.property == was.property
    and are_rising(now.keyframes)
    and @keeps_keyframes(was.keyframes, now.keyframes)
    and @adds_only_edges(was.keyframes, now.keyframes)
    and @keeps_protected_values(was.keyframes, now.keyframes)
}

// Whether each keyframe is at its new frame with its value, and with its ease too, unless its move
// is partly protected.
pub spec fn View.keeps_keyframes(self, was: [Keyframe], now: [Keyframe]) -> Bool {
  every index, key in was {
    any moved in now {
      moved.frame == @new_frame(key.frame)
        and moved.value == key.value
        and (moved.ease == key.ease or @is_partly_protected(was, index))
    }
  }
}

pub spec fn View.is_partly_protected(self, keys: [Keyframe], index: Int) -> Bool {
  0 <= index < keys.size - 1 and any frame in keys[index].frame + 1..keys[index + 1].frame {
    is_protected_edge(@document, @start + frame)
  }
}

// Whether any other keyframe is at the edge of a protected passage, between two of the old ones.
pub spec fn View.adds_only_edges(self, was: [Keyframe], now: [Keyframe]) -> Bool {
  every moved in now {
    any frame: Frame {
      moved.frame == @new_frame(frame) and @may_have_keyframe(was, frame)
    }
  }
}

pub spec fn View.may_have_keyframe(self, was: [Keyframe], frame: Int) -> Bool {
  (any key in was { key.frame == frame })
    or (was.size > 0
      and was[0].frame < frame < was[was.size - 1].frame
      and is_protected_edge(@document, @start + frame))
}

// Whether each protected frame shows the value that it did, to half a thousandth.
pub spec fn View.keeps_protected_values(self, was: [Keyframe], now: [Keyframe]) -> Bool {
  every frame: Frame {
    if is_protected(@document, @start + frame) {
      are_close(value_at(now, @new_frame(frame)), value_at(was, frame))
    }
  }
}
