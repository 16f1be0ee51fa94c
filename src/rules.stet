// What a new timing has to satisfy, and why a length can't.
//
// A timing is a list of edges: the new frame at which each passage starts, and then the new end.
import ./document { Frame, FrameCount, max_frames }
import ./survey { Passage, Survey }

// A text that's up for the passages from `first` until just before `end`.
pub data Reading { first: Size, end: Size, minimum: Frame } where first < end

pub data Rules { passages: List<Passage>, readings: List<Reading> }
  where every reading in readings { reading.end <= passages.size }

// The fewest and the most frames that each passage may have.
pub data Limits { least: List<Int>, most: List<Int> } where least.size == most.size

// Why a length is impossible. A text is named by its position among the readings.
pub type Conflict =
  | text_is_pinned(text: Size)  // It's too short, and all of it is protected.
  | all_is_protected
  | too_short(Shortest)

// The shortest possible length is the sum of the protected frames, the frames that the texts need,
// and one frame for each of the other passages, whose positions are in `spacers`.
pub data Shortest { frames: Int, protected: Int, texts: List<TextNeed>, spacers: List<Size> }

// The frames that a text needs beyond the protected ones that it's up for.
pub data TextNeed { text: Size, frames: Int }

// The readings are in the same order as the survey's texts.
pub fn Rules.of(survey: Survey) -> Rules {
  readings = survey.texts.map(text => Reading {
    first: survey.passages.partition_point(passage => passage.start < text.start),
    end: survey.passages.partition_point(passage => passage.start < text.end),
    minimum: text.minimum,
  })

  Rules { passages: survey.passages, readings }
}

// The rules that a timing has to keep, as the claims use them.
pub spec fn Rules.are_kept(self, edges: [Int], frames: Int) -> Bool {
  edges.size == @passages.size + 1
    and edges[0] == 0
    and edges[@passages.size] == frames
    and (every index in 0..@passages.size { edges[index] < edges[index + 1] })
    and (every index, passage in @passages {
      if passage.pace is :protected { edges[index + 1] - edges[index] == passage.frames }
    })
    and @can_be_read(edges)
}

spec fn Rules.can_be_read(self, edges: [Int]) -> Bool {
  edges.size == @passages.size + 1
    and every text in @readings { edges[text.end] - edges[text.first] >= text.minimum }
}

spec fn Limits.contain(self, edges: [Int]) -> Bool {
  edges.size == @least.size + 1 and edges[0] == 0 and every index in 0..@least.size {
    @least[index] <= edges[index + 1] - edges[index] <= @most[index]
  }
}

// Whether these edges are a timing of `frames` frames that keeps every rule.
pub fn Rules.allow(self, edges: [Int], frames: FrameCount) -> Bool {
  claim result == @are_kept(edges, frames)

  if edges.size != @passages.size + 1 or edges[0] != 0 or edges[@passages.size] != frames {
    return false
  }

  keeps_pace = every index, passage in @passages {
    length = edges[index + 1] - edges[index]
    length >= 1 and (passage.pace is not :protected or length == passage.frames)
  }

  keeps_pace and @readings.all(text => edges[text.end] - edges[text.first] >= text.minimum)
}

// The limits that no timing may break.
pub fn Rules.widest_limits(self) -> Limits {
  Limits {
    least: @passages.map(passage => protected_length(passage) else 1),
    most: @passages.map(passage => protected_length(passage) else max_frames),
  }
}

fn protected_length(passage: Passage) -> Int? {
  if passage.pace is :protected { passage.frames } else { none }
}

// Returns what makes a length impossible, or none if it's possible.
pub fn Rules.conflict(self, frames: FrameCount) -> Conflict? {
  // A length is only refused if no timing at all could keep the rules.
  claim every edges: List<Int> {
    if @are_kept(edges, frames) { result is none }
  }

  limits = @widest_limits()
  latest = edges_of(limits.most)
  prove every edges: List<Int> {
    if @are_kept(edges, frames) { limits.contain(edges) and is_nowhere_longer(edges, latest) }
  } by {
    if @are_kept(edges, frames) {
      every_timing_is_within(self, limits, edges, frames)
      spans_are_within(limits, latest, edges)
    }
  }

  for text, reading in @readings {
    if latest[reading.end] - latest[reading.first] < reading.minimum {
      return :text_is_pinned(text)
    }
  }

  if latest[@passages.size] < frames { return :all_is_protected }

  earliest = @earliest_edges(limits)
  if earliest[@passages.size] > frames { :too_short(@explain_shortest(earliest)) } else { none }
}

spec fn is_nowhere_longer(edges: [Int], other: [Int]) -> Bool {
  edges.size == other.size and every end in 0..edges.size {
    every first in 0..=end { edges[end] - edges[first] <= other[end] - other[first] }
  }
}

proof fn every_timing_is_within(rules: Rules, limits: Limits, edges: [Int], frames: FrameCount) {
  require limits == rules.widest_limits() and rules.are_kept(edges, frames)
  claim limits.contain(edges)
}

proof fn spans_are_within(limits: Limits, latest: [Int], edges: [Int]) {
  require limits.contain(edges) and latest.size == edges.size
  require every index, most in limits.most { latest[index + 1] - latest[index] == most }
  claim is_nowhere_longer(edges, latest)
}

// Returns the timing within `limits` that has every edge as early as it can be, and so is the
// shortest. Each text has to be able to reach its minimum within them.
pub fn Rules.earliest_edges(self, limits: Limits) -> List<Int> {
  require limits.least.size == @passages.size
  claim result.size == @passages.size + 1
  claim @no_timing_is_earlier(limits, result)

  by_end = @readings.sorted_by(reading => reading.end)
  var edges: List<Int> = [0], next = 0
  for index, least in limits.least {
    invariant edges.size == index + 1 and @no_timing_is_earlier(limits, edges)

    var edge = edges[index] + least
    while by_end.get(next) is some(reading) and reading.end == index + 1 {
      edge = max(edge, edges[reading.first] + reading.minimum)
      next += 1
    }

    edges.push(edge)

    // What a passage has no room for goes to the ones before it.
    var full = index
    while edges[full + 1] - edges[full] > limits.most[full] {
      edges[full] = edges[full + 1] - limits.most[full]
      full -= 1
    }
  }

  edges
}

// Whether every timing within `limits` has its first edges at or after these.
spec fn Rules.no_timing_is_earlier(self, limits: Limits, edges: [Int]) -> Bool {
  every other: List<Int> {
    if limits.contain(other) and @can_be_read(other) {
      every at, edge in edges { at < other.size and edge <= other[at] }
    }
  }
}

// Finds the chain of texts that holds the earliest timing open. A text's extra frames are all in
// its last unprotected passage, so the chain is followed backward from those.
fn Rules.explain_shortest(self, earliest: [Int]) -> Shortest {
  indexes = List.filled_by(@passages.size, index => index)
  free = indexes.filter(index => @passages[index].pace is not :protected)
  free_edges = edges_of(free.map(index => earliest[index + 1] - earliest[index]))

  // For each count of unprotected passages, a text that ends there and has no frame to spare.
  var tight_texts = Map<Int, Size>()
  for text, reading in @readings {
    end = free.partition_point(index => index < reading.end)
    is_tight = earliest[reading.end] - earliest[reading.first] == reading.minimum
    if is_tight and end > 0 and free[end - 1] >= reading.first { tight_texts[end] = text }
  }

  var texts = List<TextNeed>(), spacers = List<Size>(), end = free.size
  while end > 0 {
    if tight_texts.get(end) is some(text) {
      first = free.partition_point(index => index < @readings[text].first)
      texts.push(TextNeed { text, frames: free_edges[end] - free_edges[first] })
      end = first
    } else {
      end -= 1
      spacers.push(free[end])
    }
  }

  frames = earliest[@passages.size]
  Shortest {
    frames,
    protected: frames - free_edges[free.size],
    texts: texts.reversed(),
    spacers: spacers.reversed(),
  }
}

pub fn edges_of(lengths: [Int]) -> List<Int> {
  claim result.size == lengths.size + 1 and result[0] == 0
  claim every index, length in lengths { result[index + 1] - result[index] == length }

  var edges: List<Int> = [0]
  for index, length in lengths { edges.push(edges[index] + length) }
  edges
}
