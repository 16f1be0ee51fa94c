// What has to be left of a document when scenes are dropped. Like the player, this is only for
// claims.
import ./curves { are_close, value_at }
import ./document {
  Caption, Document, Keyframe, Placement, Property, Protection, Scene, Timeline, Track,
}
import ./pacing { Pacing, is_possible }
import ./player { find_timeline, is_protected, is_well_formed }
import ./promises { is_retiming }

pub spec fn is_dropped(dropped: [Scene], frame: Int) -> Bool {
  any scene in dropped { scene.start <= frame < scene.end }
}

// How many of the frames before this one are kept, which is where it lands.
pub spec fn kept_before(dropped: [Scene], frame: Int) -> Int {
  decreases frame

  if frame <= 0 { return 0 }
  kept_before(dropped, frame - 1) + if is_dropped(dropped, frame - 1) { 0 } else { 1 }
}

// Whether `after` plays just the frames of `before` that are outside the dropped scenes. With
// `smooth`, its drifts may be at other values.
pub spec fn is_cut_down(
  before: Document,
  dropped: List<Scene>,
  smooth: Bool,
  after: Document,
) -> Bool {
  if dropped.is_empty() { return after == before }

  trim = Trim { dropped, start: 0 }
  is_well_formed(before)
    and is_well_formed(after)
    and after.fps == before.fps
    and trim.has_scenes(before.optional, after.optional)
    and every depth: Size {
      trim.has_timeline(before, smooth, after, before.timelines[0], after.timelines[0], depth)
    }
}

// One appearance of a timeline: the old frame at which it starts, and the scenes that are dropped.
pub spec data Trim { dropped: List<Scene>, start: Int }

// Where a frame of the old timeline lands on the new one.
pub spec fn Trim.new_frame(self, frame: Int) -> Int {
  kept_before(@dropped, @start + frame) - kept_before(@dropped, @start)
}

pub spec fn Trim.keeps_any(self, start: Int, end: Int) -> Bool {
  @new_frame(start) < @new_frame(end)
}

pub spec fn Trim.keeps_clip(self, before: Document, placement: Placement) -> Bool {
  find_timeline(before, placement.clip) is some(clip)
    and @keeps_any(placement.start, placement.start + before.timelines[clip].frames)
}

// Whether `now` is what's left of `was`, looking `depth` clips deep.
pub spec fn Trim.has_timeline(
  self,
  before: Document,
  smooth: Bool,
  after: Document,
  was: Timeline,
  now: Timeline,
  depth: Int,
) -> Bool {
  decreases depth

  if depth <= 0 { return true }

  left = was.clips.filter(placement => @keeps_clip(before, placement))
  @has_contents(before, smooth, was, now)
    and now.clips.size == left.size
    and every at, placement in left {
      inner = Trim { dropped: @dropped, start: @start + placement.start }
      now.clips[at].layer == placement.layer
        and now.clips[at].start == @new_frame(placement.start)
        and find_timeline(before, placement.clip) is some(clip)
        and find_timeline(after, now.clips[at].clip) is some(cut)
        and inner.has_timeline(
          before,
          smooth,
          after,
          before.timelines[clip],
          after.timelines[cut],
          depth - 1,
        )
    }
}

pub spec fn Trim.has_contents(
  self,
  before: Document,
  smooth: Bool,
  was: Timeline,
  now: Timeline,
) -> Bool {
  opaque
  now.frames == @new_frame(was.frames)
    and now.tracks.size == was.tracks.size
    and (every at, track in was.tracks {
      @has_track(before, smooth, track, now.tracks[at], was.frames)
    })
    and @has_texts(was.texts, now.texts)
    and @has_protections(was.protected, now.protected)
}

// Whether each frame that's kept has its value, to half a thousandth, and any keyframe that it had.
// Only a frame that may be smoothed is let off its value.
pub spec fn Trim.has_track(
  self,
  before: Document,
  smooth: Bool,
  was: Track,
  now: Track,
  frames: Int,
) -> Bool {
  opaque
  if @new_frame(frames) == frames { return now == was }

  now.layer == was.layer
    and now.property == was.property
    and (every frame in 0..frames {
      is_dropped(@dropped, @start + frame)
        or (smooth and @may_smooth(before, was, frames, frame))
        or are_close(value_at(now.keyframes, @new_frame(frame)), value_at(was.keyframes, frame))
    })
    and every key in was.keyframes {
      if key.frame < frames and not is_dropped(@dropped, @start + key.frame) {
        any moved in now.keyframes {
          moved.frame == @new_frame(key.frame) and moved.value == key.value
        }
      }
    }
}

// Whether a frame isn't protected, and is part of a drift that runs through a cut.
pub spec fn Trim.may_smooth(self, before: Document, track: Track, frames: Int, frame: Int) -> Bool {
  opaque
  not is_protected(before, @start + frame) and any at in 1..track.keyframes.size {
    (from, to) = (track.keyframes[at - 1], track.keyframes[at])
    from.frame <= frame < to.frame
      and @is_drift(from, to, track.property, before.fps)
      and @runs_through_a_cut(from.frame, to.frame, frames)
  }
}

// Whether a move is linear, and would be quiet if it went the whole way in its kept frames.
pub spec fn Trim.is_drift(
  self,
  from: Keyframe,
  to: Keyframe,
  property: Property,
  fps: Int,
) -> Bool {
  most_per_second = if property is :x | :y { 5000 } else { 10_000 }
  kept = @new_frame(to.frame) - @new_frame(from.frame)
  from.ease is :linear and (to.value.units - from.value.units).abs() * fps <= most_per_second * kept
}

// Whether a cut takes neither of the keyframes at `first` and `second`, and has a frame of the
// timeline on each side.
pub spec fn Trim.runs_through_a_cut(self, first: Int, second: Int, frames: Int) -> Bool {
  any gone in first..second {
    is_dropped(@dropped, @start + gone)
      and @keeps_any(first, gone)
      and @keeps_any(gone, min(second + 1, frames))
  }
}

pub spec fn Trim.has_texts(self, was: [Caption], now: [Caption]) -> Bool {
  opaque
  left = was.filter(text => @keeps_any(text.start, text.end))
  now.size == left.size and every at, text in left {
    now[at].layer == text.layer
      and now[at].words == text.words
      and now[at].minimum == text.minimum
      and now[at].start == @new_frame(text.start)
      and now[at].end == @new_frame(text.end)
  }
}

pub spec fn Trim.has_protections(self, was: [Protection], now: [Protection]) -> Bool {
  opaque
  left = was.filter(span => @keeps_any(span.start, span.end))
  now.size == left.size and every at, span in left {
    now[at].name == span.name
      and now[at].start == @new_frame(span.start)
      and now[at].end == @new_frame(span.end)
  }
}

// A dropped scene is left with no frames.
pub spec fn Trim.has_scenes(self, was: [Scene], now: [Scene]) -> Bool {
  now.size == was.size and every at, scene in was {
    now[at].name == scene.name
      and now[at].start == @new_frame(scene.start)
      and now[at].end == @new_frame(scene.end)
  }
}

// The scenes that the designer has asked neither to keep nor to drop, in their order.
pub spec fn spare_scenes(scenes: [Scene], keep: [Text], drop: [Text]) -> List<Scene> {
  scenes.filter(scene => not drop.has(scene.name) and not keep.has(scene.name))
}

// Whether `dropped` is the scenes given to --drop, and then the first few spare ones.
pub spec fn is_a_try(scenes: [Scene], keep: [Text], drop: [Text], dropped: List<Scene>) -> Bool {
  spare = spare_scenes(scenes, keep, drop)
  (every name in keep { not drop.has(name) }) and any count in 0..=spare.size {
    dropped == scenes.filter(scene => drop.has(scene.name)) + spare[..count]
  }
}

// Whether these scenes were cut out, and no timing of what that left has this length.
pub spec fn is_out_of_reach(
  before: Document,
  dropped: List<Scene>,
  smooth: Bool,
  frames: Int,
) -> Bool {
  any remains: Document {
    is_cut_down(before, dropped, smooth, remains) and not is_possible(remains, frames)
  }
}

// Whether `after` is `before` with these scenes cut out, and the rest retimed.
pub spec fn is_cut_and_retimed(
  before: Document,
  dropped: List<Scene>,
  smooth: Bool,
  after: Document,
) -> Bool {
  any remains: Document {
    is_cut_down(before, dropped, smooth, remains)
      and any pacing: Pacing { is_retiming(remains, after, pacing) }
  }
}
