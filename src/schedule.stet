// Chooses a new length for each passage.
import ./document { FrameCount }
import ./rounding { balance_alike, hand_out_alike, round_alike }
import ./rules { Conflict, Limits, Rules, edges_of }

// Returns edges that end at `frames` and keep every rule, or fails if there are none.
pub fn plan(rules: Rules, frames: FrameCount) -> List<Int> fails Conflict {
  claim if succeeds { rules.are_kept(result, frames) }
  claim if fails conflict { rules.bear_out(conflict, frames) }
  claim every edges: List<Int> {
    if rules.are_kept(edges, frames) { succeeds }
  }

  if rules.conflict(frames) is some(conflict) { fail conflict }

  // These have the right total and keep every rule, and each later step leaves that so. But texts
  // were served one at a time, so a passage may have frames that its text turned out not to need.
  valid = choose_lengths(rules, frames)

  // No passage now has frames that another deserves more, but for rounding. That may still part
  // like passages.
  fair = balance_alike(rules, valid)

  // Like passages are brought together, if another rounding of their exact shares can do it.
  edges = edges_of(round_alike(rules, fair))
  if not rules.allow(edges, frames) { panic("the chosen edges keep every rule") }
  edges
}

// A way to find frames, when the passages take too many. An overlap is a passage under two texts,
// one going and one coming, so a frame that it gains saves one on each side.
type Liberty =
  | shrink_quiet         // Quiet passages get shorter.
  | hurry_busy           // Busy ones do too.
  | grow_quiet_overlaps  // Quiet overlaps grow, and nothing is hurried.
  | grow_any_overlaps    // Busy ones do too, and still nothing is hurried.
  | restore_overlaps     // Overlaps get their own frames back, and anything else may shrink.
  | grow_and_hurry       // Overlaps grow, and anything else may shrink.

const when_shortening: List<Liberty> = [
  :shrink_quiet,
  :hurry_busy,
  :restore_overlaps,
  :grow_and_hurry,
]

const when_lengthening: List<Liberty> = [
  :shrink_quiet,
  :grow_quiet_overlaps,
  :grow_any_overlaps,
  :hurry_busy,
  :grow_and_hurry,
]

// Takes as few liberties as a possible length allows. Each starts from the shortest lengths that
// the one before could reach. Even lengthening can need them, if texts are short of their minimums.
fn choose_lengths(rules: Rules, frames: FrameCount) -> List<Int> {
  most = rules.widest_limits().most
  originals = rules.old_lengths()

  // These are the original lengths, unless a text was already short of its minimum.
  var natural = meet_minimums(rules, Limits { least: originals, most })
  if natural.sum() <= frames {
    hand_out_alike(edit natural, rules.passages, most, frames - natural.sum())
    return natural
  }

  var lengths = copy natural
  for liberty in if frames < originals.sum() { when_shortening } else { when_lengthening } {
    lengths = take_liberty(liberty, rules, natural, lengths, frames)
    if lengths.sum() <= frames { break }
  }

  lengths
}

// Brings the total of `lengths` down to `frames`, or as near as this liberty can.
fn take_liberty(
  liberty: Liberty,
  rules: Rules,
  natural: [Int],
  lengths: [Int],
  frames: FrameCount,
) -> List<Int> {
  Limits { least, most } = rules.widest_limits()
  unhurried = by_pace(rules, quiet: least, others: rules.old_lengths())
  match liberty {
    :shrink_quiet => share_within(rules, Limits { least: unhurried, most: lengths }, frames)
    :hurry_busy => share_within(rules, Limits { least, most: lengths }, frames)
    :grow_quiet_overlaps => {
      only_quiet = by_pace(rules, quiet: most, others: natural)
      tighten(rules, Limits { least: unhurried, most: only_quiet }, lengths, frames)
    }
    :grow_any_overlaps => tighten(rules, Limits { least: unhurried, most }, lengths, frames)
    :restore_overlaps => tighten(rules, Limits { least, most: natural }, lengths, frames)
    :grow_and_hurry => tighten(rules, Limits { least, most }, lengths, frames)
  }
}

// Takes each passage's entry from one list or the other.
fn by_pace(rules: Rules, quiet: [Int], others: [Int]) -> List<Int> {
  List.filled_by(rules.passages.size, index => {
    if rules.passages[index].pace is :quiet { quiet[index] } else { others[index] }
  })
}

// Returns lengths that add up to `frames`, or if `limits` don't allow so few, the shortest ones.
fn share_within(rules: Rules, limits: Limits, frames: FrameCount) -> List<Int> {
  var fair = meet_minimums(rules, limits)
  if fair.sum() > frames { return tighten(rules, limits, fair, frames) }

  hand_out_alike(edit fair, rules.passages, limits.most, frames - fair.sum())
  fair
}

// Brings the total down toward `frames`, as far as `limits` allow, by moving the time of
// overlapping texts into the passages that they have in common.
fn tighten(rules: Rules, limits: Limits, lengths: [Int], frames: FrameCount) -> List<Int> {
  shortest = shortest_like(rules, limits, lengths)
  is_enough = shortest[lengths.size] <= frames
  edges = if is_enough { blend(shortest, edges_of(lengths), frames) } else { shortest }
  even_out(rules, limits, lengths, edges)
}

// Returns edges that end as early as `limits` allow. Many do, and the earliest of
// them pile each text's time into its last passage. So this works backward from where those end,
// and changes a passage from its entry in `lengths` only where it has to.
fn shortest_like(rules: Rules, limits: Limits, lengths: [Int]) -> List<Int> {
  var edges = rules.earliest_edges(limits)
  var by_first = rules.readings.sorted_by(reading => reading.first)
  for index, length in reverse lengths {
    edges[index] = max(edges[index], edges[index + 1] - length)
    while by_first.last() is some(text) and text.first == index {
      edges[index] = min(edges[index], edges[text.end] - text.minimum)
      by_first.pop()
    }

    // What a passage has no room for goes to the ones after it.
    var full = index
    while edges[full + 1] - edges[full] > limits.most[full] {
      edges[full + 1] = edges[full] + limits.most[full]
      full += 1
    }
  }

  edges
}

// Starts from the least lengths, and shares what each text lacks among its own passages. Inner
// texts go first, so that what they get counts toward those around them.
fn meet_minimums(rules: Rules, limits: Limits) -> List<Int> {
  var lengths = copy limits.least
  for text in rules.readings.sorted_by(reading => reading.end - reading.first) {
    (first, end) = (text.first, text.end)
    lacking = text.minimum - lengths[first..end].sum()
    if lacking > 0 {
      hand_out_alike(
        edit lengths[first..end],
        rules.passages[first..end],
        limits.most[first..end],
        lacking,
      )
    }
  }

  lengths
}

// Returns the edges that end at `frames`, on the way from `short` to `long`. Rounding every edge
// down leaves each distance between two edges no less than the smaller of the two that it had, and
// no more than the larger, so any rule that both keep still holds.
fn blend(short: [Int], long: [Int], frames: FrameCount) -> List<Int> {
  require short.size == long.size and short.size > 0
  require short[short.size - 1] <= frames < long[short.size - 1]
  claim result.size == short.size and result[short.size - 1] == frames
  claim every a in 0..short.size {
    every b in 0..short.size {
      result[b] - result[a] >= min(short[b] - short[a], long[b] - long[a])
    }
  }

  part = frames - short[short.size - 1]
  whole = long[short.size - 1] - short[short.size - 1]
  prove every a in 0..short.size {
    every b in 0..short.size {
      min(0, long[b] - short[b] - (long[a] - short[a]))
        <= share(long[b] - short[b], part, whole) - share(long[a] - short[a], part, whole)
    }
  } by {
    shares_keep_distance(long[a] - short[a], long[b] - short[b], part, whole)
  }

  List.filled_by(short.size, at => short[at] + ((long[at] - short[at]) * part).floor_div(whole))
}

spec fn share(amount: Int, part: Int, whole: Int) -> Int {
  if whole > 0 { (amount * part).floor_div(whole) } else { 0 }
}

proof fn shares_keep_distance(a: Int, b: Int, part: Int, whole: Int) {
  require 0 <= part < whole
  claim min(0, b - a) <= share(b, part, whole) - share(a, part, whole)
  prove b * part - a * part >= min(0, b - a) * whole
}

// Keeps the edges at which a text starts or ends, and shares the frames between them afresh. Where
// there are more than there were in `before`, no passage shrinks, and elsewhere none grows.
fn even_out(rules: Rules, limits: Limits, before: [Int], edges: [Int]) -> List<Int> {
  var kept = Set<Int>()
  kept.add(rules.passages.size)
  for text in rules.readings { kept.extend([Int(text.first), Int(text.end)]) }

  var lengths = List<Int>(), first = 0
  for end in kept.keys().sorted() {
    frames = edges[end] - edges[first]
    had = before[first..end]
    grows = frames > had.sum()
    var shares = copy if grows { had } else { limits.least[first..end] }
    most = if grows { limits.most[first..end] } else { had }
    hand_out_alike(edit shares, rules.passages[first..end], most, frames - shares.sum())
    lengths.append(shares)
    first = end
  }

  lengths
}
