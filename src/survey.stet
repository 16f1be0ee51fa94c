// Lays every appearance of every clip out on the main timeline, and divides that into passages.
part proofs/survey

import ./animation { Animation }
import ./document {
  Caption, Document, Frame, FrameCount, FrameRate, Placement, Protection, Timeline,
}
import ./motion { Move }
import ./player { Appearance, Route, appears, find_timeline, follow, places }
import ./player { clip_appears, has_event, is_event, is_protected, is_well_formed }
import ./player { main_appears, protection_changes_at_events }

pub type Pace = quiet | busy | protected

// The frames from one event to the next. An event is a keyframe, or either end of a clip, a text or
// a protected span, at any depth, or of a scene.
pub data Passage { start: Frame, frames: FrameCount, pace: Pace }

// Passages of one kind are called like passages. They may be two appearances of one clip, and then
// a frame's difference between them would cost a copy of it.
pub data Kind { pace: Pace, frames: FrameCount }

// One appearance of a protected span or a text, in the main timeline's frames. A text's name is its
// words.
pub data Mark { name: Text, timeline: Text, start: Frame, end: Frame }

pub data TextMark { span: Mark, minimum: Frame }

pub data Survey {
  // For each timeline, the frames at which it appears, in order and without repeats.
  appearances: List<List<Frame>>,
  passages: List<Passage>,
  texts: List<TextMark>,
  protections: List<Mark>,
}

pub fn Passage.end(self) -> Int { @start + @frames }

pub fn Passage.kind(self) -> Kind { Kind { pace: @pace, frames: @frames } }

pub fn Mark.frames(self) -> Int { @end - @start }

// Whether this is the document's own survey. It doesn't say which passages are busy.
pub spec fn Survey.describes(self, document: Document) -> Bool {
  are_appearances_in(document, @appearances)
    and are_passages_of(document, @passages)
    and are_texts_of(document, @texts)
    and are_protections_of(document, @protections)
}

// Whether these are just the frames at which each timeline appears.
pub spec fn are_appearances_in(document: Document, starts: [List<Frame>]) -> Bool {
  starts.size == document.timelines.size
    and (every position, frames in starts {
      every start in frames { appears(document, position, start) }
    })
    and every route: Route {
      if follow(document, route) is some(shown) {
        any start in starts[shown.position] { start == shown.start }
      }
    }
}

// Whether the passages run from each event to the next, and are protected just where a span is.
pub spec fn are_passages_of(document: Document, passages: [Passage]) -> Bool {
  document.timelines.size > 0
    and run_until(passages, document.timelines[0].frames)
    and every passage in passages { is_passage_of(document, passage) }
}

pub spec fn is_passage_of(document: Document, passage: Passage) -> Bool {
  every frame in passage.start..passage.start + passage.frames {
    is_event(document, frame) == (frame == passage.start)
      and is_protected(document, frame) == (passage.pace is :protected)
  }
}

// Whether the passages follow one another from the first frame until `end`.
pub spec fn run_until(passages: [Passage], end: Int) -> Bool {
  start_of(passages, 0) == 0
    and start_of(passages, passages.size) == end
    and every index, passage in passages {
      start_of(passages, index + 1) == passage.start + passage.frames
    }
}

// Where a passage starts, counting the end as one more.
pub spec fn start_of(passages: [Passage], index: Int) -> Int {
  if passages.get(index) is some(passage) { return passage.start }
  last = passages.last() else return 0
  last.start + last.frames
}

// Whether there's a mark for each appearance of each text, and no others.
pub spec fn are_texts_of(document: Document, marks: [TextMark]) -> Bool {
  (every mark in marks { mark.is_a_text_of(document) }) and every route: Route {
    if follow(document, route) is some(shown) {
      has_texts(marks, document.timelines[shown.position], shown.start)
    }
  }
}

pub spec fn TextMark.is_a_text_of(self, document: Document) -> Bool {
  any route: Route {
    follow(document, route) is some(shown)
      and any text in document.timelines[shown.position].texts {
        @is_text(text, document.timelines[shown.position], shown.start)
      }
  }
}

spec fn has_texts(marks: [TextMark], timeline: Timeline, start: Int) -> Bool {
  every text in timeline.texts {
    any mark in marks { mark.is_text(text, timeline, start) }
  }
}

spec fn TextMark.is_text(self, text: Caption, timeline: Timeline, start: Int) -> Bool {
  @span.name == text.words
    and @span.timeline == timeline.name
    and @span.start == start + text.start
    and @span.end == start + text.end
    and @minimum == text.minimum
}

// Whether there's a mark for each appearance of each protected span, and no others.
spec fn are_protections_of(document: Document, marks: [Mark]) -> Bool {
  (every mark in marks { mark.is_a_protection_of(document) }) and every route: Route {
    if follow(document, route) is some(shown) {
      has_protections(marks, document.timelines[shown.position], shown.start)
    }
  }
}

spec fn Mark.is_a_protection_of(self, document: Document) -> Bool {
  any route: Route {
    follow(document, route) is some(shown)
      and any span in document.timelines[shown.position].protected {
        @is_protection(span, document.timelines[shown.position], shown.start)
      }
  }
}

spec fn has_protections(marks: [Mark], timeline: Timeline, start: Int) -> Bool {
  every span in timeline.protected {
    any mark in marks { mark.is_protection(span, timeline, start) }
  }
}

spec fn Mark.is_protection(self, span: Protection, timeline: Timeline, start: Int) -> Bool {
  @name == span.name
    and @timeline == timeline.name
    and @start == start + span.start
    and @end == start + span.end
}

pub fn Survey.of(animation: Animation) -> Survey {
  claim result.describes(animation.document)

  appearances = find_appearances(animation)
  (texts, protections) = find_marks(animation.document, appearances)
  passages = divide(
    proof_only(animation.document),
    find_events(animation, appearances),
    find_busy_frames(animation, appearances),
    find_protected_frames(animation, protections),
  )

  Survey { appearances, passages, texts, protections }
}

// Appearances that start together always get the same timing, so they count as one. That keeps
// clips which each place the next one twice from multiplying without limit.
fn find_appearances(animation: Animation) -> List<List<Frame>> {
  claim are_appearances_in(animation.document, result)

  spec document = animation.document
  timelines = animation.document.timelines
  var starts = List.filled(timelines.size, Set<Frame>())
  starts[0].add(0)
  proof main_appears(document)
  for turn, position in reverse animation.clips_first {
    invariant starts.size == timelines.size and starts[0].has(0) and all_appear(document, starts)
    invariant every done in turn..animation.clips_first.size {
      has_inner_starts(document, starts, animation.clips_first[done])
    }

    spec before = starts
    own_starts = starts[position].keys()
    for index, placement in timelines[position].clips {
      invariant only_clips_grew(document, position, before, starts) and all_appear(document, starts)
      invariant every done in 0..index {
        every start in own_starts {
          has_start(document, starts, timelines[position].clips[done], start)
        }
      }

      clip = animation.position_of(placement.clip)
      prove every start in own_starts { appears(document, clip, start + placement.start) } by {
        clip_appears(document, position, start, index)
      }

      add_starts(edit starts[clip], own_starts, placement.start)
    }
  }

  prove every position in 0..timelines.size { has_inner_starts(document, starts, position) }
  prove every route: Route {
    if follow(document, route) is some(shown) { holds(starts[shown.position], shown.start) }
  } by {
    none_is_missed(document, starts, route)
  }

  starts.map(frames => frames.keys().sorted())
}

fn add_starts(edit starts: Set<Frame>, outer_starts: [Frame], offset: Frame) {
  claim every start in old starts { starts.has(start) }
  claim every outer in outer_starts { holds(starts, outer + offset) }
  claim every start in starts {
    (old starts).has(start) or any outer in outer_starts { start == outer + offset }
  }

  for start in outer_starts { starts.add(start + offset) }
}

// Says of each frame, and then of the end, whether it's an event.
fn find_events(animation: Animation, appearances: [List<Frame>]) -> List<Bool> {
  proved require are_appearances_in(animation.document, appearances)
  claim result.size == animation.frames() + 1 and result[0] and result[animation.frames()]
  claim every frame, found in result { found == is_event(animation.document, frame) }

  spec document = animation.document
  var found = List.filled(animation.frames() + 1, false)
  for position, timeline in animation.document.timelines {
    events = events_in(timeline)
    for start in appearances[position] {
      invariant found.size == animation.frames() + 1 and has_only_events(document, found)
      invariant every done in 0..position {
        every other in appearances[done] { has_events(found, document.timelines[done], other) }
      }

      set_each(edit found, start, events)
    }
  }

  prove follow(document, :main) == Appearance { position: 0, start: 0 }

  set_each(edit found, 0, animation.document.optional.map(scene => scene.start))
  set_each(edit found, 0, animation.document.optional.map(scene => scene.end))
  found
}

fn set_each(edit found: [Bool], start: Frame, frames: [Frame]) {
  claim every frame in frames { found.get(start + frame) == true }
  claim every at, is_set in found {
    is_set == ((old found)[at] or any frame in frames { at == start + frame })
  }

  for frame in frames { found[start + frame] = true }
}

fn events_in(timeline: Timeline) -> List<Frame> {
  claim every frame in result { has_event(timeline, frame) }
  claim every frame: Int {
    if has_event(timeline, frame) {
      any event in result { event == frame }
    }
  }

  var events = Set<Frame>()
  events.extend([0, timeline.frames])
  for track in timeline.tracks {
    events.extend(track.keyframes.map(keyframe => keyframe.frame))
  }

  for text in timeline.texts { events.extend([text.start, text.end]) }
  for passage in timeline.protected { events.extend([passage.start, passage.end]) }
  events.keys()
}

fn find_busy_frames(animation: Animation, appearances: [List<Frame>]) -> List<Bool> {
  var busy = Coverage(animation.frames())
  for position, timeline in animation.document.timelines {
    moves = busy_moves_in(timeline, animation.document.fps)
    for start in appearances[position] {
      for move in moves { busy.add(start + move.from.frame, start + move.to.frame) }
    }
  }

  busy.by_frame()
}

fn busy_moves_in(timeline: Timeline, fps: FrameRate) -> List<Move> {
  var moves = List<Move>()
  for track in timeline.tracks {
    for index in 1..track.keyframes.size {
      move = Move { from: track.keyframes[index - 1], to: track.keyframes[index] }
      if move.is_busy(track.property, fps) { moves.push(move) }
    }
  }

  moves
}

// Returns each appearance of a text, and each of a protected span, in order of time.
fn find_marks(document: Document, appearances: [List<Frame>]) -> (List<TextMark>, List<Mark>) {
  proved require are_appearances_in(document, appearances)
  claim are_texts_of(document, result.0) and are_protections_of(document, result.1)

  var texts = List<TextMark>(), protections = List<Mark>()
  for position, timeline in document.timelines {
    invariant every mark in texts { mark.is_a_text_of(document) }
    invariant every mark in protections { mark.is_a_protection_of(document) }
    invariant every done in 0..position {
      every start in appearances[done] {
        has_texts(texts, document.timelines[done], start)
          and has_protections(protections, document.timelines[done], start)
      }
    }

    for start in appearances[position] {
      texts.append(texts_at(timeline, start))
      protections.append(protections_at(timeline, start))
    }
  }

  texts.sort_by(text => (text.span.start, text.span.end))
  protections.sort_by(span => (span.start, span.end))
  (texts, protections)
}

fn texts_at(timeline: Timeline, start: Frame) -> List<TextMark> {
  claim result.size == timeline.texts.size
  claim every at, text in timeline.texts { result[at].is_text(text, timeline, start) }

  timeline.texts.map(text => TextMark {
    span: Mark {
      name: text.words,
      timeline: timeline.name,
      start: start + text.start,
      end: start + text.end,
    },
    minimum: text.minimum,
  })
}

fn protections_at(timeline: Timeline, start: Frame) -> List<Mark> {
  claim result.size == timeline.protected.size
  claim every at, span in timeline.protected { result[at].is_protection(span, timeline, start) }

  timeline.protected.map(passage => Mark {
    name: passage.name,
    timeline: timeline.name,
    start: start + passage.start,
    end: start + passage.end,
  })
}

pub fn find_protected_frames(animation: Animation, protections: [Mark]) -> List<Bool> {
  proved require are_protections_of(animation.document, protections)
  claim result.size == animation.frames()
  claim every frame, found in result { found == is_protected(animation.document, frame) }

  var protected = Coverage(animation.frames())
  for index, mark in protections {
    invariant every frame: Int {
      protected.covers(frame)
        == any done in 0..index { protections[done].start <= frame < protections[done].end }
    }

    protected.add(mark.start, mark.end)
  }

  protected.by_frame()
}

fn divide(
  document: ProofOnly<Document>,
  events: [Bool],
  busy: [Bool],
  protected: [Bool],
) -> List<Passage> {
  proved require events.size > 0 and events[0] and events[events.size - 1]
  proved require every frame, found in events { found == is_event(document, frame) }
  proved require every frame, found in protected { found == is_protected(document, frame) }
  claim run_until(result, events.size - 1)
  claim every passage in result { is_passage_of(document, passage) }

  var passages = List<Passage>(), start = 0
  for end in 1..events.size {
    invariant 0 <= start < end and run_until(passages, start)
    invariant every frame in start..end {
      events[frame] == (frame == start)
        and is_protected(document, frame) == is_protected(document, start)
    }

    if not events[end] {
      proof protection_changes_at_events(document, end)
      continue
    }

    pace: Pace = if protected[start] { :protected } else if busy[start] { :busy } else { :quiet }

    passages.push(Passage { start, frames: end - start, pace })
    start = end
  }

  passages
}

// The frames that some span covers. For each frame, it keeps the furthest end of a span that starts
// there, so adding a long span costs no more than adding a short one.
pub type Coverage { ends: List<Int> }

pub spec fn Coverage.covers(self, frame: Int) -> Bool {
  any start, end in @ends { start <= frame < end }
}

pub fn Coverage.new(frames: FrameCount) -> Coverage {
  claim every frame: Int { not result.covers(frame) }

  Coverage { ends: List.filled(frames, 0) }
}

pub fn Coverage.add(edit self, start: Int, end: Int) {
  claim every frame: Int {
    @covers(frame) == ((old self).covers(frame) or start <= frame < end)
  }

  @ends[start] = max(@ends[start], end)
}

pub fn Coverage.by_frame(self) -> List<Bool> {
  claim every frame, is_covered in result { is_covered == @covers(frame) }

  var is_covered = List<Bool>(), covered_until = 0
  for frame, end in @ends {
    invariant every done in 0..frame { @ends[done] <= covered_until }
    invariant covered_until == 0 or any done in 0..frame { @ends[done] == covered_until }

    covered_until = max(covered_until, end)
    is_covered.push(frame < covered_until)
  }

  is_covered
}
