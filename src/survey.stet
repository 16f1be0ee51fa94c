// Lays every appearance of every clip out on the main timeline, and divides that into passages.
part proofs/survey

import ./animation { Animation }
import ./document { Document, Frame, FrameCount, FrameRate, Placement, Timeline }
import ./motion { Move }
import ./player { Appearance, Route, appears, find_timeline, follow, places }
import ./player { clip_appears, is_well_formed, main_appears }

pub type Pace = quiet | busy | protected

// The frames from one event to the next. An event is a keyframe, or either end of a clip, a text or
// a protected span, at any depth.
pub data Passage { start: Frame, frames: FrameCount, pace: Pace }

// One appearance of a text or a protected span, in the main timeline's frames. It needs `minimum`
// frames, which for a protected span is all of them.
pub data Mark { name: Text, timeline: Text, start: Frame, end: Frame, minimum: Frame }

pub data Survey {
  // For each timeline, the frames at which it appears, in order and without repeats.
  appearances: List<List<Frame>>,
  passages: List<Passage>,
  texts: List<Mark>,
  protections: List<Mark>,
}

pub fn Passage.end(self) -> Int { @start + @frames }

pub fn Mark.frames(self) -> Int { @end - @start }

// Whether these are just the frames at which each timeline appears.
pub spec fn are_appearances_in(document: Document, starts: [List<Frame>]) -> Bool {
  starts.size == document.timelines.size
    and (every position, frames in starts {
      every start in frames { appears(document, position, start) }
    })
    and every route: Route {
      if follow(document, route) is some(shown) {
        any start in starts[shown.position] { start == shown.start }
      }
    }
}

pub fn Survey.of(animation: Animation) -> Survey {
  appearances = find_appearances(animation)
  var is_event = List.filled(animation.frames() + 1, false)
  var busy = Coverage(animation.frames()), protected = Coverage(animation.frames())
  var texts = List<Mark>(), protections = List<Mark>()

  for position, timeline in animation.document.timelines {
    events = events_in(timeline)
    busy_moves = busy_moves_in(timeline, animation.document.fps)
    for start in appearances[position] {
      for frame in events { is_event[start + frame] = true }
      for move in busy_moves { busy.add(start + move.from.frame, start + move.to.frame) }
      texts.append(texts_at(timeline, start))
      protections.append(protections_at(timeline, start))
    }
  }

  for mark in protections { protected.add(mark.start, mark.end) }
  texts.sort_by(mark => (mark.start, mark.end))
  protections.sort_by(mark => (mark.start, mark.end))
  Survey { appearances, passages: divide(is_event, busy, protected), texts, protections }
}

// Appearances that start together always get the same timing, so they count as one. That keeps
// clips which each place the next one twice from multiplying without limit.
fn find_appearances(animation: Animation) -> List<List<Frame>> {
  claim are_appearances_in(animation.document, result)

  spec document = animation.document
  timelines = animation.document.timelines
  var starts = List.filled(timelines.size, Set<Frame>())
  starts[0].add(0)
  proof main_appears(document)
  for turn, position in reverse animation.clips_first {
    invariant starts.size == timelines.size and starts[0].has(0) and all_appear(document, starts)
    invariant every done in turn..animation.clips_first.size {
      has_inner_starts(document, starts, animation.clips_first[done])
    }

    spec before = starts
    own_starts = starts[position].keys()
    for index, placement in timelines[position].clips {
      invariant only_clips_grew(document, position, before, starts) and all_appear(document, starts)
      invariant every done in 0..index {
        every start in own_starts {
          has_start(document, starts, timelines[position].clips[done], start)
        }
      }

      clip = animation.position_of(placement.clip)
      prove every start in own_starts { appears(document, clip, start + placement.start) } by {
        clip_appears(document, position, start, index)
      }

      add_starts(edit starts[clip], own_starts, placement.start)
    }
  }

  prove every position in 0..timelines.size { has_inner_starts(document, starts, position) }
  prove every route: Route {
    if follow(document, route) is some(shown) { holds(starts[shown.position], shown.start) }
  } by {
    none_is_missed(document, starts, route)
  }

  starts.map(frames => frames.keys().sorted())
}

fn add_starts(edit starts: Set<Frame>, outer_starts: [Frame], offset: Frame) {
  claim every start in old starts { starts.has(start) }
  claim every outer in outer_starts { holds(starts, outer + offset) }
  claim every start in starts {
    (old starts).has(start) or any outer in outer_starts { start == outer + offset }
  }

  for start in outer_starts { starts.add(start + offset) }
}

fn events_in(timeline: Timeline) -> List<Frame> {
  var events = Set<Frame>()
  events.extend([0, timeline.frames])
  for track in timeline.tracks {
    events.extend(track.keyframes.map(keyframe => keyframe.frame))
  }

  for text in timeline.texts { events.extend([text.start, text.end]) }
  for passage in timeline.protected { events.extend([passage.start, passage.end]) }
  events.keys()
}

fn busy_moves_in(timeline: Timeline, fps: FrameRate) -> List<Move> {
  var moves = List<Move>()
  for track in timeline.tracks {
    for index in 1..track.keyframes.size {
      move = Move { from: track.keyframes[index - 1], to: track.keyframes[index] }
      if move.is_busy(track.property, fps) { moves.push(move) }
    }
  }

  moves
}

fn texts_at(timeline: Timeline, start: Frame) -> List<Mark> {
  timeline.texts.map(text => Mark {
    name: text.words,
    timeline: timeline.name,
    start: start + text.start,
    end: start + text.end,
    minimum: text.minimum,
  })
}

fn protections_at(timeline: Timeline, start: Frame) -> List<Mark> {
  timeline.protected.map(passage => Mark {
    name: passage.name,
    timeline: timeline.name,
    start: start + passage.start,
    end: start + passage.end,
    minimum: passage.end - passage.start,
  })
}

fn divide(is_event: [Bool], busy: Coverage, protected: Coverage) -> List<Passage> {
  is_busy = busy.by_frame()
  is_protected = protected.by_frame()
  var passages = List<Passage>(), start = 0
  for end in 1..is_event.size {
    if not is_event[end] { continue }
    pace: Pace = if is_protected[start] {
      :protected
    } else if is_busy[start] {
      :busy
    } else {
      :quiet
    }

    passages.push(Passage { start, frames: end - start, pace })
    start = end
  }

  passages
}

// The frames that some span covers. For each frame, it keeps the furthest end of a span that starts
// there, so adding a long span costs no more than adding a short one.
type Coverage { ends: List<Int> }

fn Coverage.new(frames: FrameCount) -> Coverage { Coverage { ends: List.filled(frames, 0) } }

fn Coverage.add(edit self, start: Int, end: Int) { @ends[start] = max(@ends[start], end) }

fn Coverage.by_frame(self) -> List<Bool> {
  var is_covered = List<Bool>(), covered_until = 0
  for frame, end in @ends {
    covered_until = max(covered_until, end)
    is_covered.push(frame < covered_until)
  }

  is_covered
}
