// Chooses a new length for each passage.
import ./document { FrameCount }
import ./rules { Conflict, Limits, Rules, edges_of }
import ./sharing { hand_out }

// Returns the edges of a timing that's `frames` long, or fails if there's no such timing.
pub fn plan(rules: Rules, frames: FrameCount) -> List<Int> fails Conflict {
  claim if succeeds { rules.are_kept(result, frames) }
  claim if fails conflict { rules.bear_out(conflict, frames) }
  claim every edges: List<Int> {
    if rules.are_kept(edges, frames) { succeeds }
  }

  if rules.conflict(frames) is some(conflict) { fail conflict }

  edges = edges_of(choose_lengths(rules, frames))
  if not rules.allow(edges, frames) { panic("the chosen timing keeps every rule") }
  edges
}

// Takes as few liberties as a possible length allows.
fn choose_lengths(rules: Rules, frames: FrameCount) -> List<Int> {
  widest = rules.widest_limits()
  originals = rules.passages.map(passage => Int(passage.frames))

  // These are the original lengths, unless a text was already short of its minimum.
  var natural = meet_minimums(rules, Limits { least: originals, most: widest.most })
  if natural.sum() <= frames {
    hand_out(edit natural, rules.passages, widest.most, frames - natural.sum())
    return natural
  }

  only_quiet_shrink = Limits {
    least: rules.passages.map(passage => if passage.pace is :quiet {
      1
    } else {
      Int(passage.frames)
    }),
    most: natural,
  }

  busy_shrink_too = Limits { least: widest.least, most: natural }

  // The widest limits also let a passage grow, which saves time where it's under two texts at once.
  for limits in [only_quiet_shrink, busy_shrink_too, widest] {
    if fit_within(rules, limits, frames) is some(lengths) { return lengths }
  }

  panic("a length without a conflict fits the widest limits")
}

// Returns lengths that add up to `frames`, or none if `limits` don't allow so few.
fn fit_within(rules: Rules, limits: Limits, frames: FrameCount) -> List<Int>? {
  tightest = rules.earliest_edges(limits)
  if tightest[rules.passages.size] > frames { return none }

  var fair = meet_minimums(rules, limits)
  if fair.sum() > frames {
    // Texts overlap, and need more of their time in the passages that they have in common.
    return even_out(rules, limits, blend(tightest, edges_of(fair), frames))
  }

  hand_out(edit fair, rules.passages, limits.most, frames - fair.sum())
  fair
}

// Starts from the least lengths, and shares what each text lacks among its own passages. Inner
// texts go first, so that what they get counts toward those around them.
fn meet_minimums(rules: Rules, limits: Limits) -> List<Int> {
  var lengths = copy limits.least
  for text in rules.readings.sorted_by(reading => reading.end - reading.first) {
    (first, end) = (text.first, text.end)
    lacking = text.minimum - lengths[first..end].sum()
    if lacking > 0 {
      hand_out(
        edit lengths[first..end],
        rules.passages[first..end],
        limits.most[first..end],
        lacking,
      )
    }
  }

  lengths
}

// Returns the timing of `frames` frames on the way from `short` to `long`. Rounding every edge down
// leaves each distance between two edges no less than the smaller of the two that it had, and no
// more than the larger, so any rule that both timings keep still holds.
fn blend(short: [Int], long: [Int], frames: FrameCount) -> List<Int> {
  require short.size == long.size and short.size > 0
  require short[short.size - 1] <= frames < long[short.size - 1]
  claim result.size == short.size and result[short.size - 1] == frames
  claim every a in 0..short.size {
    every b in 0..short.size {
      result[b] - result[a] >= min(short[b] - short[a], long[b] - long[a])
    }
  }

  part = frames - short[short.size - 1]
  whole = long[short.size - 1] - short[short.size - 1]
  prove every a in 0..short.size {
    every b in 0..short.size {
      min(0, long[b] - short[b] - (long[a] - short[a]))
        <= share(long[b] - short[b], part, whole) - share(long[a] - short[a], part, whole)
    }
  } by {
    shares_keep_distance(long[a] - short[a], long[b] - short[b], part, whole)
  }

  List.filled_by(short.size, at => short[at] + ((long[at] - short[at]) * part).floor_div(whole))
}

spec fn share(amount: Int, part: Int, whole: Int) -> Int {
  if whole > 0 { (amount * part).floor_div(whole) } else { 0 }
}

proof fn shares_keep_distance(a: Int, b: Int, part: Int, whole: Int) {
  require 0 <= part < whole
  claim min(0, b - a) <= share(b, part, whole) - share(a, part, whole)
  prove b * part - a * part >= min(0, b - a) * whole
}

// Keeps the edges at which a text starts or ends, and shares the frames between them afresh.
fn even_out(rules: Rules, limits: Limits, edges: [Int]) -> List<Int> {
  var kept = Set<Int>()
  kept.add(rules.passages.size)
  for text in rules.readings { kept.extend([Int(text.first), Int(text.end)]) }

  var lengths = copy limits.least, first = 0
  for end in kept.keys().sorted() {
    spare = edges[end] - edges[first] - lengths[first..end].sum()
    hand_out(edit lengths[first..end], rules.passages[first..end], limits.most[first..end], spare)
    first = end
  }

  lengths
}
