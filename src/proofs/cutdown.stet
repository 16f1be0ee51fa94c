// The lemmas and terms that only the proofs in cutdown.stet use.
part of cutdown

// Whether two appearances of a timeline lose the same frames of it. Smoothing depends on what's
// protected around one, so two that lose any have to start together.
spec fn are_cut_alike(one: Trim, other: Trim, frames: Int) -> Bool {
  one.start >= 0
    and other.start >= 0
    and one.dropped == other.dropped
    and (one.start == other.start or every frame in 0..=frames { one.new_frame(frame) == frame })
    and every frame in 0..=frames { one.new_frame(frame) == other.new_frame(frame) }
}

spec fn Origin.can_play(self, document: Document, position: Int, trim: Trim) -> Bool {
  opaque
  @position == position
    and document.timelines.get(position) is some(timeline)
    and are_cut_alike(Trim { dropped: trim.dropped, start: @start }, trim, timeline.frames)
}

spec fn Sources.suit(self, document: Document, dropped: List<Scene>) -> Bool {
  every shown, at in @positions {
    @origins.get(at) is some(origin)
      and origin.can_play(document, shown.position, Trim { dropped, start: shown.start })
  }
}

spec fn Sources.are_placed(
  self,
  document: Document,
  trim: Trim,
  was: Placement,
  now: Placement,
) -> Bool {
  inner = Trim { dropped: trim.dropped, start: trim.start + was.start }
  now.layer == was.layer
    and now.start == trim.new_frame(was.start)
    and find_timeline(document, was.clip) is some(clip)
    and any origin in @origins {
      origin.name == now.clip and origin.can_play(document, clip, inner)
    }
}

spec fn Sources.are_all_placed(
  self,
  document: Document,
  trim: Trim,
  was: [Placement],
  now: [Placement],
) -> Bool {
  opaque
  left = was.filter(placement => trim.keeps_clip(document, placement))
  now.size == left.size
    and every at, placement in left { @are_placed(document, trim, placement, now[at]) }
}

// Whether `now` suits every appearance that its origin can play.
spec fn Sources.give(
  self,
  document: Document,
  dropped: List<Scene>,
  smooth: Bool,
  origin: Origin,
  now: Timeline,
) -> Bool {
  now.name == origin.name
    and document.timelines.get(origin.position) is some(was)
    and every trim: Trim {
      if trim.dropped == dropped and origin.can_play(document, origin.position, trim) {
        trim.has_contents(document, smooth, was, now)
          and @are_all_placed(document, trim, was.clips, now.clips)
      }
    }
}

// Whether these timelines suit the origins in turn, beginning with the main timeline.
spec fn Sources.give_all(
  self,
  document: Document,
  dropped: List<Scene>,
  smooth: Bool,
  timelines: [Timeline],
) -> Bool {
  @origins.first() is some(main)
    and main.position == 0
    and main.start == 0
    and timelines.size == @origins.size
    and every at, origin in @origins { @give(document, dropped, smooth, origin, timelines[at]) }
}

proof fn whole_keeps_its_frames(trim: Trim, frames: Frame) {
  require trim.start >= 0
  decreases frames
  claim trim.new_frame(frames) <= frames
  claim if trim.new_frame(frames) == frames {
    every frame in 0..=frames { trim.new_frame(frame) == frame }
  }

  if frames > 0 { whole_keeps_its_frames(trim, frames - 1) }
}

proof fn every_depth_is_cut(
  before: Document,
  smooth: Bool,
  after: Document,
  sources: Sources,
  trim: Trim,
  at: Int,
  depth: Size,
) {
  require is_well_formed(after) and after.timelines.size == sources.origins.size
  require every index, origin in sources.origins {
    sources.give(before, trim.dropped, smooth, origin, after.timelines[index])
  }

  require 0 <= at < sources.origins.size and sources.origins[at].position < before.timelines.size
  require sources.origins[at].can_play(before, sources.origins[at].position, trim)
  decreases depth

  spec was = before.timelines[sources.origins[at].position]
  spec now = after.timelines[at]
  claim trim.has_timeline(before, smooth, after, was, now, depth)

  if depth > 0 {
    prove trim.has_contents(before, smooth, was, now)
      and sources.are_all_placed(before, trim, was.clips, now.clips)
    left = was.clips.filter(placement => trim.keeps_clip(before, placement))
    prove every index, placement in left {
      inner = Trim { dropped: trim.dropped, start: trim.start + placement.start }
      find_timeline(before, placement.clip) is some(clip)
        and find_timeline(after, now.clips[index].clip) is some(cut)
        and inner.has_timeline(
          before,
          smooth,
          after,
          before.timelines[clip],
          after.timelines[cut],
          depth - 1,
        )
    } by {
      inner = Trim { dropped: trim.dropped, start: trim.start + placement.start }
      if find_timeline(after, now.clips[index].clip) is some(cut) {
        every_depth_is_cut(before, smooth, after, sources, inner, cut, depth - 1)
      }
    }
  }
}
