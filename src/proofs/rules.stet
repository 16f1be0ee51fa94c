// The lemmas and terms that only the proofs in rules.stet use.
part of rules

spec fn is_nowhere_longer(edges: [Int], other: [Int]) -> Bool {
  edges.size == other.size and every end in 0..edges.size {
    every first in 0..=end { edges[end] - edges[first] <= other[end] - other[first] }
  }
}

proof fn spans_are_within(limits: Limits, latest: [Int], edges: [Int]) {
  require limits.contain(edges) and latest.size == edges.size
  require every index, most in limits.most { latest[index + 1] - latest[index] == most }
  claim is_nowhere_longer(edges, latest)
}

spec fn Rules.have_widest(self, limits: Limits) -> Bool {
  limits.least.size == @passages.size and every index, passage in @passages {
    if passage.pace is :protected {
      limits.least[index] == passage.frames and limits.most[index] == passage.frames
    } else {
      limits.least[index] == 1 and limits.most[index] == max_frames
    }
  }
}

// One unprotected passage would be enough for any length, and any text.
proof fn short_span_is_protected(rules: Rules, limits: Limits, first: Int, end: Int) {
  require rules.have_widest(limits) and 0 <= first <= end <= rules.passages.size
  decreases end

  spec span = limits.latest(end) - limits.latest(first)
  claim span >= 0
  claim if span < max_frames {
    rules.all_protected(first, end)
      and span == rules.protected_before(end) - rules.protected_before(first)
  }

  if first < end { short_span_is_protected(rules, limits, first, end - 1) }
}

// Whether a text is to blame for each passage that's longer than it has to be.
spec fn Rules.need_every_extra_frame(self, limits: Limits, edges: [Int]) -> Bool {
  every at, least in limits.least {
    if at + 1 < edges.size and edges[at + 1] - edges[at] > least {
      any text in @readings { holds_open(text, at, limits, edges) }
    }
  }
}

// Whether a text has no frame to spare, and no room in any of its passages after the one `at`.
spec fn holds_open(text: Reading, at: Int, limits: Limits, edges: [Int]) -> Bool {
  text.first <= at < text.end < edges.size <= limits.most.size + 1
    and edges[text.end] - edges[text.first] == text.minimum
    and every later in at + 1..text.end { edges[later + 1] - edges[later] == limits.most[later] }
}

// Whether `at` is the last unprotected passage before `end`, or is -1 and there's none.
spec fn Rules.is_last_free(self, at: Int, end: Int) -> Bool {
  -1 <= at < end <= @passages.size
    and (at == -1 or @passages[at].pace is not :protected)
    and @all_protected(at + 1, end)
}

spec fn Rules.is_tight_at(self, text: Reading, at: Int, edges: [Int]) -> Bool {
  text.first <= at
    and @is_last_free(at, text.end)
    and text.end < edges.size
    and edges[text.end] - edges[text.first] == text.minimum
}

spec fn Rules.have_a_text_for_each_extra(self, edges: [Int]) -> Bool {
  edges.size == @passages.size + 1 and every at, passage in @passages {
    if passage.pace is not :protected and edges[at + 1] - edges[at] > 1 {
      any text in @readings { @is_tight_at(text, at, edges) }
    }
  }
}

// No text is long enough to fill an unprotected passage and need another.
proof fn extra_frames_are_in_last_free_passages(rules: Rules, limits: Limits, edges: [Int]) {
  require rules.have_widest(limits) and rules.keep_their_pace(edges)
  require rules.need_every_extra_frame(limits, edges)
  claim rules.have_a_text_for_each_extra(edges)

  prove every end in 0..edges.size {
    every first in 0..=end { edges[end] - edges[first] >= end - first }
  }
}

proof fn spans_hold_their_protected_frames(rules: Rules, edges: [Int], first: Int, end: Int) {
  require rules.keep_their_pace(edges) and 0 <= first <= end <= rules.passages.size
  decreases end

  spec protected = rules.protected_before(end) - rules.protected_before(first)
  claim 0 <= protected <= edges[end] - edges[first]
  claim if rules.all_protected(first, end) { edges[end] - edges[first] == protected }

  if first < end {
    spans_hold_their_protected_frames(rules, edges, first, end - 1)
  }
}
