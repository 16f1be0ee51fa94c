// What has to be left of a document when scenes are dropped. Like the player, this is only for
// claims.
import ./curves { are_close, value_at }
import ./document { Caption, Document, Placement, Protection, Scene, Timeline, Track }
import ./pacing { Pacing, is_possible }
import ./player { find_timeline, is_well_formed }
import ./promises { is_retiming }

pub spec fn is_dropped(dropped: [Scene], frame: Int) -> Bool {
  any scene in dropped { scene.start <= frame < scene.end }
}

// How many of the frames before this one are kept, which is where it lands.
pub spec fn kept_before(dropped: [Scene], frame: Int) -> Int {
  decreases frame

  if frame <= 0 { return 0 }
  kept_before(dropped, frame - 1) + if is_dropped(dropped, frame - 1) { 0 } else { 1 }
}

// Whether `after` plays just the frames of `before` that are outside the dropped scenes.
pub spec fn is_cut_down(before: Document, dropped: List<Scene>, after: Document) -> Bool {
  if dropped.is_empty() { return after == before }

  trim = Trim { dropped, start: 0 }
  is_well_formed(before)
    and is_well_formed(after)
    and after.fps == before.fps
    and trim.has_scenes(before.optional, after.optional)
    and every depth: Size {
      trim.has_timeline(before, after, before.timelines[0], after.timelines[0], depth)
    }
}

// One appearance of a timeline: the old frame at which it starts, and the scenes that are dropped.
pub spec data Trim { dropped: List<Scene>, start: Int }

// Where a frame of the old timeline lands on the new one.
pub spec fn Trim.new_frame(self, frame: Int) -> Int {
  kept_before(@dropped, @start + frame) - kept_before(@dropped, @start)
}

pub spec fn Trim.keeps_any(self, start: Int, end: Int) -> Bool {
  @new_frame(start) < @new_frame(end)
}

pub spec fn Trim.keeps_clip(self, before: Document, placement: Placement) -> Bool {
  find_timeline(before, placement.clip) is some(clip)
    and @keeps_any(placement.start, placement.start + before.timelines[clip].frames)
}

// Whether `now` is what's left of `was`, looking `depth` clips deep.
pub spec fn Trim.has_timeline(
  self,
  before: Document,
  after: Document,
  was: Timeline,
  now: Timeline,
  depth: Int,
) -> Bool {
  decreases depth

  if depth <= 0 { return true }

  left = was.clips.filter(placement => @keeps_clip(before, placement))
  @has_contents(was, now) and now.clips.size == left.size and every at, placement in left {
    inner = Trim { dropped: @dropped, start: @start + placement.start }
    now.clips[at].layer == placement.layer
      and now.clips[at].start == @new_frame(placement.start)
      and find_timeline(before, placement.clip) is some(clip)
      and find_timeline(after, now.clips[at].clip) is some(cut)
      and inner.has_timeline(before, after, before.timelines[clip], after.timelines[cut], depth - 1)
  }
}

pub spec fn Trim.has_contents(self, was: Timeline, now: Timeline) -> Bool {
  opaque
  now.frames == @new_frame(was.frames)
    and now.tracks.size == was.tracks.size
    and (every at, track in was.tracks { @has_track(track, now.tracks[at], was.frames) })
    and @has_texts(was.texts, now.texts)
    and @has_protections(was.protected, now.protected)
}

// Whether each frame that's kept has its value, to half a thousandth, and any keyframe that it had.
pub spec fn Trim.has_track(self, was: Track, now: Track, frames: Int) -> Bool {
  opaque
  if @new_frame(frames) == frames { return now == was }

  now.layer == was.layer
    and now.property == was.property
    and (every frame in 0..frames {
      is_dropped(@dropped, @start + frame)
        or are_close(value_at(now.keyframes, @new_frame(frame)), value_at(was.keyframes, frame))
    })
    and every key in was.keyframes {
      if key.frame < frames and not is_dropped(@dropped, @start + key.frame) {
        any moved in now.keyframes {
          moved.frame == @new_frame(key.frame) and moved.value == key.value
        }
      }
    }
}

pub spec fn Trim.has_texts(self, was: [Caption], now: [Caption]) -> Bool {
  opaque
  left = was.filter(text => @keeps_any(text.start, text.end))
  now.size == left.size and every at, text in left {
    now[at].layer == text.layer
      and now[at].words == text.words
      and now[at].minimum == text.minimum
      and now[at].start == @new_frame(text.start)
      and now[at].end == @new_frame(text.end)
  }
}

pub spec fn Trim.has_protections(self, was: [Protection], now: [Protection]) -> Bool {
  opaque
  left = was.filter(span => @keeps_any(span.start, span.end))
  now.size == left.size and every at, span in left {
    now[at].name == span.name
      and now[at].start == @new_frame(span.start)
      and now[at].end == @new_frame(span.end)
  }
}

// A dropped scene is left with no frames.
pub spec fn Trim.has_scenes(self, was: [Scene], now: [Scene]) -> Bool {
  now.size == was.size and every at, scene in was {
    now[at].name == scene.name
      and now[at].start == @new_frame(scene.start)
      and now[at].end == @new_frame(scene.end)
  }
}

// The scenes that the designer has asked neither to keep nor to drop, in their order.
pub spec fn spare_scenes(scenes: [Scene], keep: [Text], drop: [Text]) -> List<Scene> {
  scenes.filter(scene => not drop.has(scene.name) and not keep.has(scene.name))
}

// Whether `dropped` is the scenes given to --drop, and then the first few spare ones.
pub spec fn is_a_try(scenes: [Scene], keep: [Text], drop: [Text], dropped: List<Scene>) -> Bool {
  spare = spare_scenes(scenes, keep, drop)
  (every name in keep { not drop.has(name) }) and any count in 0..=spare.size {
    dropped == scenes.filter(scene => drop.has(scene.name)) + spare[..count]
  }
}

// Whether these scenes were cut out, and no timing of what that left has this length.
pub spec fn is_out_of_reach(before: Document, dropped: List<Scene>, frames: Int) -> Bool {
  any remains: Document {
    is_cut_down(before, dropped, remains) and not is_possible(remains, frames)
  }
}

// Whether `after` is `before` with these scenes cut out, and the rest retimed.
pub spec fn is_cut_and_retimed(before: Document, dropped: List<Scene>, after: Document) -> Bool {
  any remains: Document {
    is_cut_down(before, dropped, remains)
      and any pacing: Pacing { is_retiming(remains, after, pacing) }
  }
}
