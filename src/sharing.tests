import ./document { FrameCount }
import ./rounding { hand_out_alike }

fn quiet(frames: FrameCount) -> Passage { Passage { start: 0, frames, pace: :quiet } }

fn busy(frames: FrameCount) -> Passage { Passage { start: 0, frames, pace: :busy } }

// These tests hold whether or not odd frames go to others first.
fn hand_out_either_way(edit lengths: [Int], passages: [Passage], most: [Int], count: Size) {
  if each(true, false) {
    hand_out(edit lengths, passages, most, count)
  } else {
    hand_out_alike(edit lengths, passages, most, count)
  }
}

// Starts each passage at one frame, and hands out the rest of `total`.
fn share(passages: [Passage], total: Int) -> List<Int> {
  var lengths = List.filled(passages.size, 1)
  hand_out_either_way(
    edit lengths,
    passages,
    List.filled(passages.size, 1000),
    total - passages.size,
  )
  lengths
}

expect share([quiet(10), quiet(20), quiet(30)], 120) == [20, 40, 60]
expect share([quiet(10), quiet(20), quiet(30)], 30) == [5, 10, 15]

test "a busy passage is made whole first, and grows last" {
  expect share([quiet(10), busy(10)], 8) == [1, 7]
  expect share([quiet(10), busy(10)], 50) == [40, 10]
  expect share([busy(10), busy(20)], 60) == [20, 40]
}

test "a full passage is passed over" {
  var lengths: List<Int> = [1, 1]
  hand_out_either_way(edit lengths, [quiet(10), quiet(10)], [3, 99], 18)
  expect lengths == [3, 17]
}

type Length = Int where 1 <= it <= 40

test "quiet passages grow in proportion, give or take rounding" (
  first: Length,
  rest: List<Length>,
  extra: u8,
) {
  passages = [quiet(first)] + rest.map(quiet)
  var lengths = passages.map(passage => Int(passage.frames))
  before = lengths.sum()
  hand_out_either_way(edit lengths, passages, List.filled(passages.size, 1000), extra)
  expect lengths.sum() == before + extra

  // Some common factor puts each length from half a frame below its share to one and a half above.
  for i, a in passages {
    for j, b in passages {
      expect (2 * lengths[i] - 3) * b.frames <= (2 * lengths[j] + 1) * a.frames
    }
  }
}

test "a drift that has a keyframe on every frame slows down all along its length" {
  expect share(List.filled(9, quiet(1)), 12) == [2, 1, 1, 2, 1, 1, 2, 1, 1]
}

test "passages that are alike stay in step, wherever among them you look" (
  frames: Length,
  count: Length,
  others: List<Length>,
  percent: u8,
) {
  passages = List.filled(count, quiet(frames)) + others.map(quiet)
  total = max(passages.size, passages.sum(passage => Int(passage.frames)) * percent / 100)
  alike = share(passages, total)[..count]
  for size in 1..=count {
    runs = List.filled_by(count - size + 1, first => alike[first..first + size].sum())
    expect (runs.max() else 0) - (runs.min() else 0) <= 1
  }
}
