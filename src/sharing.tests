import ./document { FrameCount }
import ./rounding { hand_out_alike }

fn quiet(frames: FrameCount) -> Passage { Passage { start: 0, frames, pace: :quiet } }

fn busy(frames: FrameCount) -> Passage { Passage { start: 0, frames, pace: :busy } }

// These tests hold whether or not odd frames go to others first, so this returns both results.
fn hand_out_both_ways(
  lengths: [Int],
  passages: [Passage],
  most: [Int],
  count: Size,
) -> List<List<Int>> {
  var plain = copy lengths, alike = copy lengths
  hand_out(edit plain, passages, most, count)
  hand_out_alike(edit alike, passages, most, count)
  [plain, alike]
}

// Starts each passage at one frame, and hands out the rest of `total`.
fn share_both_ways(passages: [Passage], total: Int) -> List<List<Int>> {
  count = passages.size
  hand_out_both_ways(List.filled(count, 1), passages, List.filled(count, 1000), total - count)
}

fn share(passages: [Passage], total: Int) -> List<Int> {
  ways = share_both_ways(passages, total)
  expect ways[0] == ways[1]
  ways[0]
}

expect share([quiet(10), quiet(20), quiet(30)], 120) == [20, 40, 60]
expect share([quiet(10), quiet(20), quiet(30)], 30) == [5, 10, 15]

test "a busy passage is made whole first, and grows last" {
  expect share([quiet(10), busy(10)], 8) == [1, 7]
  expect share([quiet(10), busy(10)], 50) == [40, 10]
  expect share([busy(10), busy(20)], 60) == [20, 40]
}

test "a full passage is passed over" {
  expect hand_out_both_ways([1, 1], [quiet(10), quiet(10)], [3, 99], 18) == [[3, 17], [3, 17]]
}

type Length = Int where 1 <= it <= 40

test "quiet passages grow in proportion, give or take rounding" (
  first: Length,
  rest: List<Length>,
  extra: u8,
) {
  passages = [quiet(first)] + rest.map(quiet)
  before = passages.map(passage => Int(passage.frames))
  for lengths in hand_out_both_ways(before, passages, List.filled(passages.size, 1000), extra) {
    expect lengths.sum() == before.sum() + extra

    // Some common factor puts each length from half a frame below its share to one and a half
    // above.
    for i, a in passages {
      for j, b in passages {
        expect (2 * lengths[i] - 3) * b.frames <= (2 * lengths[j] + 1) * a.frames
      }
    }
  }
}

test "a drift that has a keyframe on every frame slows down all along its length" {
  expect share(List.filled(9, quiet(1)), 12) == [2, 1, 1, 2, 1, 1, 2, 1, 1]
}

test "passages that are alike stay in step, wherever among them you look" (
  frames: Length,
  count: Length,
  others: List<Length>,
  percent: u8,
) {
  passages = List.filled(count, quiet(frames)) + others.map(quiet)
  total = max(passages.size, passages.sum(passage => Int(passage.frames)) * percent / 100)
  for lengths in share_both_ways(passages, total) {
    alike = lengths[..count]
    for size in 1..=count {
      runs = List.filled_by(count - size + 1, first => alike[first..first + size].sum())
      expect (runs.max() else 0) - (runs.min() else 0) <= 1
    }
  }
}
