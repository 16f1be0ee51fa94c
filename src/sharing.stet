// Shares frames among passages, one at a time, to whichever is furthest behind.
import ./document { Frame }
import ./survey { Kind, Passage }

// Who is served first. A busy passage gets all of its own frames back before a quiet one gets any,
// and grows beyond them only if no quiet one has room.
pub type Rank = busy_and_hurried | quiet | busy_and_whole

// The rank of a passage's next frame, when it has `length`.
pub fn rank_of(passage: Passage, length: Int) -> Rank {
  if passage.pace is :quiet { return :quiet }
  if length < passage.frames { :busy_and_hurried } else { :busy_and_whole }
}

// A passage's request for one more frame, when it has `length`.
pub data Bid { index: Size, kind: Kind, length: Frame, rank: Rank }

pub fn Bid.new(index: Size, passage: Passage, length: Frame) -> Bid {
  Bid { index, kind: passage.kind(), length, rank: rank_of(passage, length) }
}

// Adds `count` frames to the lengths, in proportion to the passages' old ones. No length goes over
// its entry in `most`, and there has to be room for them all.
pub fn hand_out(edit lengths: [Int], passages: [Passage], most: [Int], count: Size) {
  require lengths.size == passages.size and lengths.size == most.size
  claim lengths.sum() == (old lengths).sum() + count
  claim every index, length in lengths { length >= (old lengths)[index] }

  odd = hand_out_rounds(edit lengths, passages, most, count)
  give_one_each(edit lengths, spread_through(odd.next_in_line, odd.count))
}

// The last frames to be handed out, which are too few for all of the like passages that are next.
pub data OddFrames { count: Size, next_in_line: List<Bid>, other_bids: Heap<Bid> }
  where count == 0 or count < next_in_line.size

// Hands out frames for as long as there are enough to go round the like passages that are next in
// line, and returns the rest.
pub fn hand_out_rounds(
  edit lengths: [Int],
  passages: [Passage],
  most: [Int],
  count: Size,
) -> OddFrames {
  require lengths.size == passages.size and lengths.size == most.size
  claim lengths.sum() + result.count == (old lengths).sum() + count
  claim every index, length in lengths { length >= (old lengths)[index] }

  var bids = Heap<Bid>(), left = count
  for index, length in lengths {
    bid_if_room(edit bids, index, passages[index], length, most[index])
  }

  while left > 0 {
    alike = pop_alike(edit bids)
    if alike.size > left {
      return OddFrames { count: left, next_in_line: alike, other_bids: bids }
    }

    for winner in alike {
      index = winner.index
      lengths[index] += 1
      left -= 1
      bid_if_room(edit bids, index, passages[index], lengths[index], most[index])
    }
  }

  OddFrames { count: 0, next_in_line: [], other_bids: bids }
}

pub fn give_one_each(edit lengths: [Int], winners: [Bid]) {
  claim lengths.sum() == (old lengths).sum() + winners.size
  claim every index, length in lengths { length >= (old lengths)[index] }

  for winner in winners { lengths[winner.index] += 1 }
}

fn bid_if_room(edit bids: Heap<Bid>, index: Size, passage: Passage, length: Int, most: Int) {
  if length < most { bids.push(Bid(index, passage, length), is_served_before) }
}

// Within a rank, the order is by (length + ½) / frames, which rounds each share to the nearest
// frame. Ties are broken so that bids which are alike come one after another.
pub fn is_served_before(a: Bid, b: Bid) -> Bool {
  (Int(a.rank), (2 * a.length + 1) * b.kind.frames, b.kind.frames, a.index)
    < (Int(b.rank), (2 * b.length + 1) * a.kind.frames, a.kind.frames, b.index)
}

// Like passages that have the same length so far are served together.
pub fn pop_alike(edit bids: Heap<Bid>) -> List<Bid> {
  first = bids.pop(is_served_before) else panic("the passages have room for every frame")
  var alike: List<Bid> = [first]
  while bids.peek() is some(next) and next.kind == first.kind and next.length == first.length {
    alike.push(next)
    bids.pop(is_served_before)
  }

  alike
}

// Picks `count` bids evenly, or the first part of the group would play slower than the rest.
pub fn spread_through(group: [Bid], count: Size) -> List<Bid> {
  List.filled_by(count, at => group[at * group.size / count])
}
