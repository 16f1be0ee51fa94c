// The lemmas and terms for the proofs about a survey.
part of survey

spec fn holds(frames: Set<Frame>, frame: Int) -> Bool { 0 <= frame <= 65_535 and frames.has(frame) }

spec fn all_appear(document: Document, starts: [Set<Frame>]) -> Bool {
  every position, frames in starts {
    every start in frames { appears(document, position, start) }
  }
}

// Whether `starts` has the appearance that a placement makes, when its timeline starts at `outer`.
spec fn has_start(
  document: Document,
  starts: [Set<Frame>],
  placement: Placement,
  outer: Int,
) -> Bool {
  find_timeline(document, placement.clip) is some(clip)
    and clip < starts.size
    and holds(starts[clip], outer + placement.start)
}

spec fn has_inner_starts(document: Document, starts: [Set<Frame>], position: Int) -> Bool {
  0 <= position < starts.size == document.timelines.size
    and every placement in document.timelines[position].clips {
      every start in starts[position] { has_start(document, starts, placement, start) }
    }
}

spec fn only_clips_grew(
  document: Document,
  outer: Int,
  before: [Set<Frame>],
  now: [Set<Frame>],
) -> Bool {
  before.size == now.size and every position, frames in before {
    (every start in frames { now[position].has(start) })
      and (places(document, outer, position) or identical(now[position], frames))
  }
}

proof fn none_is_missed(document: Document, starts: [Set<Frame>], route: Route) {
  require starts.size == document.timelines.size > 0 and starts[0].has(0)
  require every position in 0..starts.size { has_inner_starts(document, starts, position) }
  claim if follow(document, route) is some(shown) { holds(starts[shown.position], shown.start) }

  if route is :into(outer, _) { none_is_missed(document, starts, outer) }
}

spec fn has_only_events(document: Document, found: [Bool]) -> Bool {
  every frame, is_found in found {
    if is_found { is_event(document, frame) }
  }
}

spec fn has_events(found: [Bool], timeline: Timeline, start: Int) -> Bool {
  every frame: Int {
    if has_event(timeline, frame) { found.get(start + frame) == true }
  }
}

pub proof fn main_appears_once(document: Document, appearances: [List<Frame>]) {
  require is_well_formed(document) and are_appearances_in(document, appearances)
  claim appearances[0].size > 0 and every start in appearances[0] { start == 0 }

  prove follow(document, :main) == Appearance { position: 0, start: 0 }
}
