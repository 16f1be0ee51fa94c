import ./document { Ease, Frame }

fn move(from: Value, ease: Ease, to: Value, frames: Frame) -> Move {
  Move { from: Keyframe { frame: 0, value: from, ease }, to: Keyframe { frame: frames, value: to } }
}

test "a move is busy once it's over its property's limit" {
  (property, limit) = each((Property.x, 5), (:y, 5), (:scale, 10), (:rotation, 10), (:opacity, 10))
  direction = each(1, -1)
  at_limit = Value.units(limit * 2000 * direction)
  just_over = Value.units(at_limit.units + direction)
  expect not move(0, :linear, at_limit, 50).is_busy(property, 25)
  expect move(0, :linear, just_over, 50).is_busy(property, 25)
}

test "a curve that swings out and back is busy" {
  expect move(0, :bezier(50, 50), 0, 30).is_busy(:x, 30)
  expect not move(7, :bezier(7, 7), 7, 1).is_busy(:x, 30)
}

test "a hold is busy only as a step of a flip-book" {
  expect move(0, :hold, 100, 6).is_busy(:opacity, 24)
  expect not move(0, :hold, 100, 7).is_busy(:opacity, 24)
  expect not move(0, :hold, 0, 1).is_busy(:opacity, 24)
}
