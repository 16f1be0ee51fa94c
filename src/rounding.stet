// Decides where odd frames go, so that like passages get the same length and their clip needs no
// copy. The sharing and balancing modules only go by what's fair. This one departs from that by a
// frame here and there, once for each step of `schedule.plan`:
//
// 1. `hand_out_alike` gives odd frames to other passages. That's cheap, and usually enough.
// 2. `balance_alike` leaves them there, though they aren't quite fair.
// 3. If like passages are parted even so, `round_alike` starts again from the exact shares.
import ./balancing { balance, balance_unless, rules_within, unfair_stretches }
import ./exact { Pool, Share, exact_shares }
import ./rules { Rules }
import ./search { find_rounding }
import ./sharing { Bid, OddFrames, give_one_each, hand_out_rounds, is_served_before, pop_alike }
import ./sharing { rank_of, spread_through }
import ./survey { Kind, Passage }

// ## 1. Giving odd frames to others

// Like `hand_out`, but frames that are too few to go round some like passages go to others first.
pub fn hand_out_alike(edit lengths: [Int], passages: [Passage], most: [Int], count: Size) {
  require lengths.size == passages.size and lengths.size == most.size
  claim lengths.sum() == (old lengths).sum() + count
  claim every index, length in lengths { length >= (old lengths)[index] }

  odd = hand_out_rounds(edit lengths, passages, most, count)
  give_one_each(edit lengths, odd_frame_winners(odd))
}

// Smaller groups of the same rank get a frame each. The group that's next in line is only parted
// for what remains.
fn odd_frame_winners(take odd: OddFrames) -> List<Bid> {
  var winners = List<Bid>(), others = take odd.other_bids
  while winners.size < odd.count and others.peek()?.rank == odd.next_in_line[0].rank {
    alike = pop_alike(edit others)
    if winners.size + alike.size <= odd.count { winners.append(alike) }
  }

  winners + spread_through(odd.next_in_line, odd.count - winners.size)
}

// ## 2. Leaving them there

// Like `balance`, but odd frames that went to others stay with them.
pub fn balance_alike(rules: Rules, take lengths: List<Int>) -> List<Int> {
  balance_unless(rules, lengths, is_only_rounding)
}

// Whether sharing afresh changed too little to count. If a text had only an odd frame to spare,
// more may still have to move under it. So nothing can be left unfair, but for narrower stretches
// that get their own turn.
fn is_only_rounding(rules: Rules, before: [Int], after: [Int]) -> Bool {
  if not only_odd_frames_moved(rules.passages, before, after) { return false }

  narrower = unfair_stretches(rules, before).filter(stretch => stretch.size() < before.size)
  Set.of(narrower).has_all(Set.of(unfair_stretches(rules, after)))
}

// Whether all that changed is that some of a group of like passages got a frame each, from others
// that lost one each. That would only undo what `odd_frame_winners` does on purpose.
fn only_odd_frames_moved(passages: [Passage], before: [Int], after: [Int]) -> Bool {
  var bids = Heap<Bid>()
  for at, passage in passages {
    if passage.pace is not :protected { bids.push(Bid(at, passage, after[at]), is_served_before) }
  }

  group = bids.peek() else panic("an unfair stretch has a passage that can change")
  every at, passage in passages {
    is_ahead_in_group = passage.kind() == group.kind and after[at] == group.length + 1
    match after[at] - before[at] {
      0 => true
      1 => is_ahead_in_group
      -1 => rank_of(passage, after[at]) == group.rank and not is_ahead_in_group
      else => false
    }
  }
}

// ## 3. Rounding the exact shares instead

// Returns lengths with the same total, which are these ones unless others part fewer.
pub fn round_alike(rules: Rules, take lengths: List<Int>) -> List<Int> {
  parted = count_parted(rules, lengths)
  if parted == 0 { return lengths }

  // Odd frames that went to others would skew the exact shares, so they come back first.
  fair = balance(rules, lengths)
  pools = exact_shares(rules, fair)
  rounded = find_rounding(rules, pools.flat_map(pool => pool.shares), fair)
    else round_each_pool(rules, pools, fair)
  if count_parted(rules, rounded) < parted { rounded } else { lengths }
}

// How many more lengths there are than there would be if no like passages differed.
fn count_parted(rules: Rules, lengths: [Int]) -> Int {
  var kinds = Set<Kind>(), versions = Set<(Kind, Int)>()
  for index, passage in rules.passages {
    kinds.add(passage.kind())
    versions.add((passage.kind(), lengths[index]))
  }

  versions.size - kinds.size
}

// Texts may part some like passages whatever the rounding. Those in one pool can still be kept
// together, if that pool's own frames allow it.
fn round_each_pool(rules: Rules, pools: [Pool], take lengths: List<Int>) -> List<Int> {
  for pool in pools {
    kinds = pool.shares.chunks_by(share => rules.passages[share.index].kind())
    if kinds.all(like => like.all(share => lengths[share.index] == lengths[like[0].index])) {
      continue
    }

    (first, end) = (pool.reach.first, pool.reach.end)
    shares = pool.shares.map(share => Share { ..share, index: share.index - first })
    inside = rules_within(rules, lengths, pool.reach)
    rounded = find_rounding(inside, shares, lengths[first..end]) else continue
    for at, length in rounded { lengths[first + at] = length }
  }

  // A text that runs out of a pool may have gained a frame to spare.
  balance_alike(rules, lengths)
}
