import ./viewer

fn move(from: Value, ease: Ease, to: Value, frames: Frame) -> Move {
  Move { from: Keyframe { frame: 0, value: from, ease }, to: Keyframe { frame: frames, value: to } }
}

test "a move is busy once it's over its property's limit" {
  (property, limit) = each((Property.x, 5), (:y, 5), (:scale, 10), (:rotation, 10), (:opacity, 10))
  direction = each(1, -1)
  at_limit = Value.units(limit * 2000 * direction)
  just_over = Value.units(at_limit.units + direction)
  expect not move(0, :linear, at_limit, 50).is_busy(property, 25)
  expect move(0, :linear, just_over, 50).is_busy(property, 25)
}

test "a curve that swings out and back is busy" {
  expect move(0, :bezier(50, 50), 0, 30).is_busy(:x, 30)
  expect not move(7, :bezier(7, 7), 7, 1).is_busy(:x, 30)
}

test "a hold is busy only as a step of a flip-book" {
  expect move(0, :hold, 100, 6).is_busy(:opacity, 24)
  expect not move(0, :hold, 100, 7).is_busy(:opacity, 24)
  expect not move(0, :hold, 0, 1).is_busy(:opacity, 24)
}

test "a line is split into lines" {
  expect move(0, :linear, -1, 3).split_at([1, 2]) == [
    Keyframe { frame: 0, value: 0 },
    Keyframe { frame: 1, value: -0.333 },
    Keyframe { frame: 2, value: -0.667 },
  ]
}

test "the longest and widest curve can be split" {
  (low, high) = (Value.units(-(1 << 31)), Value.units((1 << 31) - 1))
  expect move(low, :bezier(high, low), high, 65_535).split_at([1, 65_534]).size == 3
}

type Gap = Int where 1 <= it <= 20

test "a split curve is within half a thousandth of the whole one" (
  from: Value,
  ease: Ease,
  to: Value,
  gaps: [Gap; 3],
) {
  whole = move(from, ease, to, gaps[0] + gaps[1] + gaps[2])
  if whole.is_still() { return }

  pieces = whole.split_at([gaps[0], gaps[0] + gaps[1]]) + [whole.to]
  expect pieces[0].value == from
  for frame in 0..=whole.frames() {
    expect (viewer.value_at(pieces, frame) - viewer.value_at([whole.from, whole.to], frame)).abs()
      <= 0.50001
  }
}
