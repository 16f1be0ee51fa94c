// What the passages' new lengths have to satisfy, and why a total can't be reached.
//
// `lengths` always has each passage's new number of frames. `edges` says the same another way: it
// has the new frame at which each passage starts, and then the new end. Once the edges are chosen,
// they make a Timing, which maps old frames to new ones.
part proofs/rules

import ./document { Frame, FrameCount, max_frames }
import ./proofs/passages { index_at, starts_rise }
import ./survey { Passage, Survey, run_until, start_of }

// A text that's up for the passages from `first` until just before `end`.
pub data Reading { first: Size, end: Size, minimum: Frame } where first < end

// The frames that a text has beyond its minimum, which is negative if it's short of that.
pub fn Reading.spare_frames(self, edges: [Int]) -> Int { edges[@end] - edges[@first] - @minimum }

pub data Rules { passages: List<Passage>, readings: List<Reading> }
  where every reading in readings { reading.end <= passages.size }

// The fewest and the most frames that each passage may have.
pub data Limits { least: List<Int>, most: List<Int> } where least.size == most.size

// Why a length is impossible. A text is named by its position among the readings.
pub type Conflict =
  | text_is_pinned(text: Size)  // It's too short, and all of it is protected.
  | all_is_protected
  | too_short(Shortest)

// The shortest possible length is the sum of the protected frames, the frames that the texts need,
// and one frame for each of the other passages, whose positions are in `spacers`.
pub data Shortest { frames: Int, protected: Int, texts: List<TextNeed>, spacers: List<Size> }

// The frames that a text needs beyond the protected ones that it's up for.
pub data TextNeed { text: Size, frames: Int }

pub spec fn has_texts_on_edges(survey: Survey) -> Bool {
  passages = survey.passages
  run_until(passages, start_of(passages, passages.size)) and every text in survey.texts {
    start_of(passages, index_at(passages, text.span.start)) == text.span.start
      and start_of(passages, index_at(passages, text.span.end)) == text.span.end
  }
}

// Whether these rules have the survey's passages, and a reading for each of its texts in turn.
pub spec fn Rules.are_for(self, survey: Survey) -> Bool {
  @passages == survey.passages
    and @readings.size == survey.texts.size
    and every at, text in survey.texts {
      start_of(@passages, @readings[at].first) == text.span.start
        and start_of(@passages, @readings[at].end) == text.span.end
        and @readings[at].minimum == text.minimum
    }
}

pub fn Rules.of(survey: Survey) -> Rules {
  claim if has_texts_on_edges(survey) { result.are_for(survey) }

  proof if has_texts_on_edges(survey) {
    starts_rise(survey.passages, start_of(survey.passages, survey.passages.size))
  }

  readings = survey.texts.map(text => Reading {
    first: survey.passages.partition_point(passage => passage.start < text.span.start),
    end: survey.passages.partition_point(passage => passage.start < text.span.end),
    minimum: text.minimum,
  })

  Rules { passages: survey.passages, readings }
}

// The rules that the edges have to keep, as the claims use them.
pub spec fn Rules.are_kept(self, edges: [Int], frames: Int) -> Bool {
  @keep_their_pace(edges) and edges[@passages.size] == frames and @can_be_read(edges)
}

// Whether every passage has a frame, and each protected one is as long as it was.
pub spec fn Rules.keep_their_pace(self, edges: [Int]) -> Bool {
  edges.size == @passages.size + 1
    and edges[0] == 0
    and (every index in 0..@passages.size { edges[index] < edges[index + 1] })
    and every index, passage in @passages {
      if passage.pace is :protected { edges[index + 1] - edges[index] == passage.frames }
    }
}

spec fn Rules.can_be_read(self, edges: [Int]) -> Bool {
  edges.size == @passages.size + 1
    and every text in @readings { edges[text.end] - edges[text.first] >= text.minimum }
}

spec fn Limits.contain(self, edges: [Int]) -> Bool {
  edges.size == @least.size + 1 and edges[0] == 0 and every index in 0..@least.size {
    @least[index] <= edges[index + 1] - edges[index] <= @most[index]
  }
}

// Whether these edges end at `frames`, and keep every rule.
pub fn Rules.allow(self, edges: [Int], frames: FrameCount) -> Bool {
  claim result == @are_kept(edges, frames)

  if edges.size != @passages.size + 1 or edges[0] != 0 or edges[@passages.size] != frames {
    return false
  }

  keeps_pace = every index, passage in @passages {
    length = edges[index + 1] - edges[index]
    length >= 1 and (passage.pace is not :protected or length == passage.frames)
  }

  keeps_pace and @readings.all(text => edges[text.end] - edges[text.first] >= text.minimum)
}

pub fn Rules.old_lengths(self) -> List<Int> { @passages.map(passage => Int(passage.frames)) }

// The limits that no lengths may break.
pub fn Rules.widest_limits(self) -> Limits {
  Limits {
    least: @passages.map(passage => protected_length(passage) else 1),
    most: @passages.map(passage => protected_length(passage) else max_frames),
  }
}

fn protected_length(passage: Passage) -> Int? {
  if passage.pace is :protected { passage.frames } else { none }
}

// Whether all that a conflict says is true.
pub spec fn Rules.bear_out(self, conflict: Conflict, frames: Int) -> Bool {
  match conflict {
    :text_is_pinned(text) => @readings.get(text) is some(reading)
      and @all_protected(reading.first, reading.end)
      and @unprotected_need(reading) > 0
    :all_is_protected =>
      @all_protected(0, @passages.size) and @protected_before(@passages.size) < frames
    :too_short(shortest) => shortest.frames > frames
      and (any edges: List<Int> { @are_kept(edges, shortest.frames) })
      and @are_accounted_for(shortest)
  }
}

pub spec fn Rules.all_protected(self, first: Int, end: Int) -> Bool {
  every index, passage in @passages {
    if first <= index < end { passage.pace is :protected }
  }
}

// The number of protected frames in the first `end` passages.
pub spec fn Rules.protected_before(self, end: Int) -> Int {
  decreases end

  passage = @passages.get(end - 1) else return 0
  @protected_before(end - 1) + if passage.pace is :protected { passage.frames } else { 0 }
}

spec fn Rules.unprotected_need(self, text: Reading) -> Int {
  text.minimum - (@protected_before(text.end) - @protected_before(text.first))
}

// Whether the parts of `shortest` are right and add up, and the texts that it names are enough to
// rule out anything shorter.
pub spec fn Rules.are_accounted_for(self, shortest: Shortest) -> Bool {
  shortest.protected == @protected_before(@passages.size)
    and (every need in shortest.texts {
      @readings.get(need.text) is some(text) and 0 < need.frames == @unprotected_need(text)
    })
    and (every spacer in shortest.spacers {
      @passages.get(spacer) is some(passage) and passage.pace is not :protected
    })
    and shortest.frames
      == shortest.protected + shortest.texts.sum(need => need.frames) + shortest.spacers.size
    and every edges: List<Int> {
      if @keep_named(edges, shortest.texts) { edges[@passages.size] >= shortest.frames }
    }
}

// Whether these edges keep the rules, leaving out each text that isn't in `named`.
pub spec fn Rules.keep_named(self, edges: [Int], named: [TextNeed]) -> Bool {
  @keep_their_pace(edges) and every need in named {
    @readings.get(need.text) is some(text) and edges[text.end] - edges[text.first] >= text.minimum
  }
}

// Returns what makes a length impossible, or none if it's possible.
pub fn Rules.conflict(self, frames: FrameCount) -> Conflict? {
  // A length is only refused if no edges at all could keep the rules.
  claim every edges: List<Int> {
    if @are_kept(edges, frames) { result is none }
  }

  claim if result is some(conflict) { @bear_out(conflict, frames) }

  limits = @widest_limits()
  latest = edges_of(limits.most)
  prove every at, edge in latest { edge == limits.latest(at) }
  prove every edges: List<Int> {
    if @are_kept(edges, frames) { limits.contain(edges) and is_nowhere_longer(edges, latest) }
  } by {
    if @are_kept(edges, frames) { spans_are_within(limits, latest, edges) }
  }

  for text, reading in @readings {
    if latest[reading.end] - latest[reading.first] < reading.minimum {
      proof short_span_is_protected(self, limits, reading.first, reading.end)
      return :text_is_pinned(text)
    }
  }

  proof short_span_is_protected(self, limits, 0, @passages.size)
  if latest[@passages.size] < frames { return :all_is_protected }

  earliest = @earliest_edges(limits)
  proof extra_frames_are_in_last_free_passages(self, limits, earliest)
  if earliest[@passages.size] > frames { :too_short(@explain_shortest(earliest)) } else { none }
}

// Returns edges that are each as early as `limits` allow, and so make the shortest total.
// Each text has to be able to reach its minimum within them.
pub fn Rules.earliest_edges(self, limits: Limits) -> List<Int> {
  require limits.least.size == @passages.size
  claim result.size == @passages.size + 1
  claim @no_edges_are_earlier(limits, result)
  claim if @have_room_in(limits) { limits.contain(result) and @can_be_read(result) }
  claim if @have_room_in(limits) { @need_every_extra_frame(limits, result) }

  by_end = @readings.sorted_by(reading => reading.end)
  spec has_room = @have_room_in(limits)
  var edges: List<Int> = [0], next = 0
  for index, least in limits.least {
    invariant 0 <= next <= by_end.size and edges[0] == 0
    invariant if has_room {
      every at in 0..index {
        limits.least[at] <= edges[at + 1] - edges[at] <= limits.most[at]
      }
    }

    invariant if has_room {
      every text in @readings {
        if text.end <= index { edges[text.end] - edges[text.first] >= text.minimum }
      }
    }

    var edge = edges[index] + least
    spec var cause = -1
    while by_end.get(next) is some(reading) and reading.end == index + 1 {
      invariant every at, text in by_end {
        if at < next { text.end <= index + 1 } else { text.end > index }
      }

      invariant every at in 0..next {
        if by_end[at].end == index + 1 { edge - edges[by_end[at].first] >= by_end[at].minimum }
      }

      invariant edge == edges[index] + least
        or (0 <= cause < next
          and by_end[cause].end == index + 1
          and edge == edges[by_end[cause].first] + by_end[cause].minimum)

      edge = max(edge, edges[reading.first] + reading.minimum)
      spec cause = if edge == edges[reading.first] + reading.minimum { next } else { cause }
      next += 1
    }

    edges.push(edge)

    // What a passage has no room for goes to the ones before it.
    spec before = edges
    var full = index
    while edges[full + 1] - edges[full] > limits.most[full] {
      invariant every at in 0..=full { edges[at] == before[at] }
      invariant every at in full + 1..=index { edges[at] > before[at] }
      invariant every at in full + 1..=index + 1 {
        edges[at] >= before[at] and edge - edges[at] == limits.latest(index + 1) - limits.latest(at)
      }

      edges[full] = edges[full + 1] - limits.most[full]
      full -= 1
    }

    prove if has_room and edge > before[index] + least {
      every at in full..=index { holds_open(by_end[cause], at, limits, edges) }
    }
  }

  edges
}

// Where an edge is if every passage before it is as long as it may be.
spec fn Limits.latest(self, edge: Int) -> Int {
  decreases edge

  if 0 < edge <= @most.size { @latest(edge - 1) + @most[edge - 1] } else { 0 }
}

// Whether each text can reach its minimum within `limits`.
spec fn Rules.have_room_in(self, limits: Limits) -> Bool {
  (every index, least in limits.least { least <= limits.most[index] }) and every text in @readings {
    limits.latest(text.end) - limits.latest(text.first) >= text.minimum
  }
}

// Whether all edges that keep to `limits` and suit the texts are at or after these.
spec fn Rules.no_edges_are_earlier(self, limits: Limits, edges: [Int]) -> Bool {
  every other: List<Int> {
    if limits.contain(other) and @can_be_read(other) {
      every at, edge in edges { at < other.size and edge <= other[at] }
    }
  }
}

// Finds the chain of texts that holds the earliest edges apart. A text's extra frames are all in
// its last unprotected passage, so the chain is followed backward from those.
fn Rules.explain_shortest(self, earliest: [Int]) -> Shortest {
  proved require @keep_their_pace(earliest) and @have_a_text_for_each_extra(earliest)
  claim result.frames == earliest[@passages.size] and @are_accounted_for(result)

  protected = edges_of(@passages.map(passage => protected_length(passage) else 0))
  prove every at, frames in protected { frames == @protected_before(at) }

  tight_texts = @tight_texts(earliest)
  var texts = List<TextNeed>(), spacers = List<Size>(), end = @passages.size
  while end > 0 {
    spec taken = @protected_before(@passages.size)
      - @protected_before(end)
      + texts.sum(need => need.frames)
      + spacers.size

    // From `end` on, the earliest edges have just the frames that have been accounted for.
    invariant earliest[@passages.size] - earliest[end] == taken

    // Each text is charged only for what the protected frames don't give it.
    invariant every need in texts {
      @readings.get(need.text) is some(text) and 0 < need.frames == @unprotected_need(text)
    }

    // No edges that suit the texts named so far can do with fewer.
    invariant every edges: List<Int> {
      if @keep_named(edges, texts) { edges[@passages.size] - edges[end] >= taken }
    }

    if tight_texts[end - 1] is some(text) {
      reading = @readings[text]
      frames = reading.minimum - (protected[reading.end] - protected[reading.first])
      proof spans_hold_their_protected_frames(self, earliest, reading.first, end - 1)
      prove every edges: List<Int> {
        if @keep_their_pace(edges) {
          edges[reading.end] - edges[end] == @protected_before(reading.end) - @protected_before(end)
        }
      } by {
        spans_hold_their_protected_frames(self, edges, end, reading.end)
      }

      texts.push(TextNeed { text, frames })
      end = reading.first
    } else {
      end -= 1
      if @passages[end].pace is not :protected { spacers.push(end) }
    }
  }

  Shortest {
    frames: earliest[@passages.size],
    protected: protected[@passages.size],
    texts: texts.reversed(),
    spacers: spacers.reversed(),
  }
}

// For each passage, a text that has no frame to spare, and whose last unprotected passage it is.
fn Rules.tight_texts(self, edges: [Int]) -> List<Size?> {
  proved require edges.size == @passages.size + 1
  claim result.size == @passages.size
  claim every at, found in result {
    match found {
      some(text) => text < @readings.size and @is_tight_at(@readings[text], at, edges)
      none => every text in @readings { not @is_tight_at(text, at, edges) }
    }
  }

  var last_free = List<Int>(), last = -1
  for index, passage in @passages {
    invariant last_free.size == index and @is_last_free(last, index)
    invariant every at, free in last_free { @is_last_free(free, at + 1) }

    if passage.pace is not :protected { last = index }
    last_free.push(last)
  }

  var found: List<Size?> = List.filled(@passages.size, none)
  for text, reading in @readings {
    free = last_free[reading.end - 1]
    is_tight = edges[reading.end] - edges[reading.first] == reading.minimum
    if is_tight and free >= reading.first { found[free] = text }
  }

  found
}

pub fn edges_of(lengths: [Int]) -> List<Int> {
  claim result.size == lengths.size + 1 and result[0] == 0
  claim every index, length in lengths { result[index + 1] - result[index] == length }

  var edges: List<Int> = [0]
  for index, length in lengths { edges.push(edges[index] + length) }
  edges
}
