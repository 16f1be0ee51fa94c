// Passes frames on from passages that have more than their share, as far as the texts allow.
//
// Texts are given their minimums one at a time. Where two overlap, what the second gets may leave
// the first with frames to spare, in passages that no longer deserve them.
import ./rules { Limits, Reading, Rules, edges_of }
import ./sharing { Bid, hand_out, is_served_before, rank_of }
import ./survey { Passage }

// The passages from `first` until just before `end`.
pub data Stretch { first: Size, end: Size }

pub fn Stretch.size(self) -> Int { @end - @first }

// Returns lengths with the same total, in which no passage could pass a frame to one that deserves
// it more.
pub fn balance(rules: Rules, take lengths: List<Int>) -> List<Int> {
  balance_unless(rules, lengths, (_, _, _) => false)
}

// The same, but a stretch is left as it is if `is_excused` says so. That's given the stretch's own
// rules, its lengths, and what they would become.
pub fn balance_unless(
  rules: Rules,
  take lengths: List<Int>,
  is_excused: fn(Rules, [Int], [Int]) -> Bool,
) -> List<Int> {
  // This ends, because each round trades frames for ones that `hand_out` would give out sooner.
  loop {
    var has_changed = false
    for stretch in unfair_stretches(rules, lengths) {
      inside = rules_within(rules, lengths, stretch)
      before = lengths[stretch.first..stretch.end]
      after = share_afresh(inside, before)
      if is_excused(inside, before, after) { continue }

      for at, length in after { lengths[stretch.first + at] = length }
      has_changed = true
    }

    if not has_changed { return lengths }
  }
}

// Returns the stretches, narrowest first, in which a passage could pass a frame to one of an
// earlier rank, or to one of its own rank that still wouldn't have a larger share.
pub fn unfair_stretches(rules: Rules, lengths: [Int]) -> List<Stretch> {
  unfair = stretches_where(rules, lengths, lengths, (giver, taker) => taker <= giver)
  unfair.sorted_by(stretch => stretch.size())
}

// Whether a passage could pass a frame to one of an earlier rank, with any lengths within `limits`.
pub fn must_neglect_a_rank(rules: Rules, limits: Limits) -> Bool {
  not stretches_where(rules, limits.least, limits.most, (giver, taker) => taker.rank < giver.rank)
    .is_empty()
}

// Returns the reaches in which the best-off giver owes a frame to some taker. Givers and texts are
// judged by `least`, and takers by `most`.
fn stretches_where(
  rules: Rules,
  least: [Int],
  most: [Int],
  owes: fn(Standing, Standing) -> Bool,
) -> List<Stretch> {
  edges = edges_of(least)
  var reaches = List.filled(least.size, Stretch { first: 0, end: least.size })
  for text in rules.readings {
    if text.spare_frames(edges) <= 0 { keep_frames_under(text, edit reaches) }
  }

  var givers = Map<Stretch, Standing>(), takers = List<Standing?>()
  for index, passage in rules.passages {
    is_free = passage.pace is not :protected
    takers.push(if is_free { standing_after(passage, most[index], 1) } else { none })
    if is_free and least[index] > 1 {
      giver = standing_after(passage, least[index], -1)
      edit richest = givers.get_or_insert(reaches[index], giver)
      richest = max(richest, giver)
    }
  }

  givers.filter_map((reach, giver) => {
    has_taker =
      takers[reach.first..reach.end].any(taker => taker is some(poor) and owes(giver, poor))
    if has_taker { reach } else { none }
  })
}

// A passage's reach is the stretch that it can pass frames within. This narrows the reaches under a
// text that can't lose any.
pub fn keep_frames_under(text: Reading, edit reaches: [Stretch]) {
  for edit reach in reaches[text.first..text.end] {
    reach = Stretch { first: max(reach.first, text.first), end: min(reach.end, text.end) }
  }
}

// The rank of a frame that a passage gains or loses, and its share of its old length after that.
// The share has 32 binary places, which is enough to tell any two apart.
data Standing {
  rank: Int,  // its position among the cases of Rank
  share: Int,
}

// Rank counts first, and the lower standing deserves a frame more.
Standing is Ordered

fn standing_after(passage: Passage, length: Int, change: Int) -> Standing {
  rank = rank_of(passage, min(length, length + change))
  Standing { rank: Int(rank), share: ((length + change) << 32) / passage.frames }
}

// The rules for moving frames within a stretch. A text that's up for all of it loses nothing by
// that, and any other needs whatever it doesn't have outside.
pub fn rules_within(rules: Rules, lengths: [Int], stretch: Stretch) -> Rules {
  readings = rules.readings.filter_map(text => {
    (first, end) = (max(text.first, stretch.first), min(text.end, stretch.end))
    if first >= end or Stretch { first, end } == stretch { return none }

    outside = lengths[text.first..first].sum() + lengths[end..text.end].sum()
    minimum = max(text.minimum - outside, 0)
    Reading { first: first - stretch.first, end: end - stretch.first, minimum }
  })

  Rules { passages: rules.passages[stretch.first..stretch.end], readings }
}

// Takes back every frame that the texts can spare, in the opposite order to `hand_out`'s, and then
// hands them all out again.
fn share_afresh(rules: Rules, lengths: [Int]) -> List<Int> {
  var shares = copy lengths, slack = Slack(rules, lengths), last_frames = Heap<Bid>()
  for index, passage in rules.passages {
    if passage.pace is not :protected {
      last_frames.push(Bid(index, passage, shares[index] - 1), is_served_after)
    }
  }

  while last_frames.pop(is_served_after) is some(last) {
    index = last.index
    if shares[index] > 1 and slack.take_frame(index) {
      shares[index] -= 1
      last_frames.push(Bid(index, rules.passages[index], shares[index] - 1), is_served_after)
    }
  }

  spare = lengths.sum() - shares.sum()
  hand_out(edit shares, rules.passages, rules.widest_limits().most, spare)
  shares
}

fn is_served_after(a: Bid, b: Bid) -> Bool { is_served_before(b, a) }

// The frames that each text has beyond its minimum. The texts are listed by the blocks of passages
// that they touch, since a list for each passage could fill the memory.
type Slack { texts: List<Reading>, frames: List<Int>, by_block: List<List<Size>> }

const block_size = 32

fn Slack.new(rules: Rules, lengths: [Int]) -> Slack {
  texts = rules.readings
  var by_block = List.filled(lengths.size / block_size + 1, List<Size>())
  for at, text in texts {
    for block in text.first / block_size..=text.end / block_size { by_block[block].push(at) }
  }

  edges = edges_of(lengths)
  Slack { texts, frames: texts.map(text => text.spare_frames(edges)), by_block }
}

// Takes a frame from each text over a passage, or returns false if one of them has none to spare.
fn Slack.take_frame(edit self, passage: Size) -> Bool {
  over = @by_block[passage / block_size].filter(at => @texts[at].first <= passage < @texts[at].end)
  if over.any(at => @frames[at] == 0) { return false }

  for at in over { @frames[at] -= 1 }
  true
}
