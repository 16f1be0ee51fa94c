// Passes frames on from passages that have more than their share, as far as the texts allow.
//
// Texts are given their minimums one at a time. Where two overlap, what the second gets may leave
// the first with frames to spare, in passages that no longer deserve them.
import ./rules { Reading, Rules, edges_of }
import ./sharing { Bid, hand_out, is_served_before }
import ./survey { Passage }

// The passages from `first` until just before `end`.
data Stretch { first: Size, end: Size }

// Returns a timing of the same length, which is `lengths` itself if that's fair but for rounding.
pub fn balance(rules: Rules, take lengths: List<Int>) -> List<Int> {
  most = rules.widest_limits().most

  // This ends, because each round trades frames for ones that `hand_out` would give out sooner.
  loop {
    var has_changed = false
    for stretch in unfair_stretches(rules, lengths) {
      (first, end) = (stretch.first, stretch.end)
      passages = rules.passages[first..end]
      var shares = without_spare_frames(rules, lengths, stretch)
      spare = lengths[first..end].sum() - shares.sum()
      hand_out(edit shares, passages, most[first..end], spare, odd_frames: :to_next_in_line)
      if only_odd_frames_moved(passages, lengths[first..end], shares) { continue }

      for at, share in shares { lengths[first + at] = share }
      has_changed = true
    }

    if not has_changed { return lengths }
  }
}

// Returns the stretches, narrowest first, in which a passage could pass a frame to one of an
// earlier rank, or to one of its own rank that still wouldn't have a larger share.
fn unfair_stretches(rules: Rules, lengths: [Int]) -> List<Stretch> {
  edges = edges_of(lengths)
  tight = rules.readings.filter(text => edges[text.end] - edges[text.first] <= text.minimum)
  reaches = reaches_under(tight, lengths.size)
  var givers = Map<Stretch, Standing>(), takers = List<Standing?>()
  for index, passage in rules.passages {
    is_free = passage.pace is not :protected
    takers.push(if is_free { standing_after(passage, lengths[index], 1) } else { none })
    if is_free and lengths[index] > 1 {
      giver = standing_after(passage, lengths[index], -1)
      edit richest = givers.get_or_insert(reaches[index], giver)
      richest = max(richest, giver)
    }
  }

  unfair = givers.filter_map((reach, giver) => {
    has_taker = takers[reach.first..reach.end].any(taker => taker is some(poor) and poor <= giver)
    if has_taker { reach } else { none }
  })

  unfair.sorted_by(stretch => stretch.end - stretch.first)
}

// For each passage, the stretch that it can pass frames within, if these texts can't lose any.
fn reaches_under(texts: [Reading], passage_count: Size) -> List<Stretch> {
  var reaches = List.filled(passage_count, Stretch { first: 0, end: passage_count })
  for text in texts {
    for edit reach in reaches[text.first..text.end] {
      reach = Stretch { first: max(reach.first, text.first), end: min(reach.end, text.end) }
    }
  }

  reaches
}

// The rank of a frame that a passage gains or loses, and its share of its old length after that.
// The share has 32 binary places, which is enough to tell any two apart.
type Standing = (Int, Int)

fn standing_after(passage: Passage, length: Int, change: Int) -> Standing {
  rank = Bid(0, passage, min(length, length + change)).rank
  (Int(rank), ((length + change) << 32) / passage.frames)
}

// Returns what's left of a stretch's lengths when every frame that the texts can spare has been
// taken back, in the opposite order to `hand_out`'s. A text that's up for the whole stretch loses
// nothing by a frame that moves within it, so it has no say.
fn without_spare_frames(rules: Rules, lengths: [Int], stretch: Stretch) -> List<Int> {
  var left = copy lengths[stretch.first..stretch.end]
  var slack = Slack(rules, lengths, stretch)
  var last_frames = Heap<Bid>()
  for at, passage in rules.passages[stretch.first..stretch.end] {
    if passage.pace is not :protected {
      last_frames.push(Bid(at, passage, left[at] - 1), is_served_after)
    }
  }

  while last_frames.pop(is_served_after) is some(last) {
    (at, index) = (last.index, stretch.first + last.index)
    if left[at] > 1 and slack.take_frame(index) {
      left[at] -= 1
      last_frames.push(Bid(at, rules.passages[index], left[at] - 1), is_served_after)
    }
  }

  left
}

fn is_served_after(a: Bid, b: Bid) -> Bool { is_served_before(b, a) }

// The frames that each text has beyond its minimum. The texts are listed by the blocks of passages
// that they touch, since a list for each passage could fill the memory.
type Slack { texts: List<Reading>, frames: List<Int>, by_block: List<List<Size>> }

const block_size = 32

// Has the texts that are up for only part of a stretch.
fn Slack.new(rules: Rules, lengths: [Int], stretch: Stretch) -> Slack {
  texts = rules.readings.filter(text => {
    stretch.first < text.first < stretch.end or stretch.first < text.end < stretch.end
  })

  var by_block = List.filled(lengths.size / block_size + 1, List<Size>())
  for at, text in texts {
    for block in text.first / block_size..=text.end / block_size { by_block[block].push(at) }
  }

  frames = texts.map(text => lengths[text.first..text.end].sum() - text.minimum)
  Slack { texts, frames, by_block }
}

// Takes a frame from each text over a passage, or returns false if one of them has none to spare.
fn Slack.take_frame(edit self, passage: Size) -> Bool {
  over = @by_block[passage / block_size].filter(at => @texts[at].first <= passage < @texts[at].end)
  if over.any(at => @frames[at] == 0) { return false }

  for at in over { @frames[at] -= 1 }
  true
}

// Whether all that changed is that some of a group of like passages got a frame each, from others
// that lost one each. Those frames were too few for the whole group, and `hand_out` puts such
// frames elsewhere on purpose, to save a copy.
fn only_odd_frames_moved(passages: [Passage], before: [Int], after: [Int]) -> Bool {
  var bids = Heap<Bid>()
  for at, passage in passages {
    if passage.pace is not :protected { bids.push(Bid(at, passage, after[at]), is_served_before) }
  }

  group = bids.peek() else panic("an unfair stretch has a passage that can change")
  every at, passage in passages {
    moved = Bid(group.index, passage, min(before[at], after[at]))
    ends_in_group = moved.frames == group.frames and after[at] == group.length + 1
    match after[at] - before[at] {
      0 => true
      1 => moved == group
      -1 => moved.rank == group.rank and not ends_in_group
      else => false
    }
  }
}
