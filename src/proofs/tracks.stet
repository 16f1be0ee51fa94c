// What `value_of` and `ease_between` give, and why keyframes made of those draw the same track.
part of motion

spec fn next_key(keys: [Keyframe], frame: Int) -> Int {
  keys.find_where(key => key.frame > frame) else keys.size
}

spec fn move_around(keys: [Keyframe], frame: Int) -> Move? {
  from = try keys.get(next_key(keys, frame) - 1)
  to = try keys.get(next_key(keys, frame))
  if from.frame < to.frame { Move { from, to } } else { none }
}

pub spec fn is_moving(keys: [Keyframe], frame: Int) -> Bool {
  opaque
  move_around(keys, frame) is some(move)
    and not stays_put(move.from.value, move.from.ease, move.to.value)
}

// A track's value, in whole thousandths.
pub spec fn units_at(keys: [Keyframe], frame: Int) -> Int {
  opaque
  if is_moving(keys, frame) and move_around(keys, frame) is some(move) {
    return nearest(move.exact_blossom(frame, frame, frame), move.scale())
  }

  keys.get(max(next_key(keys, frame) - 1, 0))?.value.units else 0
}

pub spec fn is_ease_between(keys: [Keyframe], start: Int, end: Int, ease: Ease) -> Bool {
  opaque
  move = move_around(keys, start) else return ease is :linear
  is_whole = start == move.from.frame and end == move.to.frame
  if is_whole or not is_moving(keys, start) {
    ease == move.from.ease
  } else {
    move.has_ease(start, end, ease)
  }
}

pub spec fn has_no_key_between(keys: [Keyframe], start: Int, end: Int) -> Bool {
  every key in keys { key.frame <= start or end <= key.frame }
}

pub proof fn keyframe_is_exact(keys: [Keyframe], index: Int) {
  require are_rising(keys) and 0 <= index < keys.size
  claim units_at(keys, keys[index].frame) == keys[index].value.units

  frame = keys[index].frame
  if move_around(keys, frame) is some(move) {
    prove move.exact_blossom(frame, frame, frame) == move.from.value.units * move.scale()
    prove move.scale() > 0
  }
}

pub proof fn ends_stand_still(keys: [Keyframe], frame: Int) {
  require are_rising(keys)
  claim if frame <= keys[0].frame { units_at(keys, frame) == keys[0].value.units }
  claim if frame >= keys[keys.size - 1].frame {
    units_at(keys, frame) == keys[keys.size - 1].value.units
  }

  keyframe_is_exact(keys, 0)
}

pub proof fn is_one_move(keys: [Keyframe], start: Int, frame: Int) {
  require start <= frame and has_no_key_between(keys, start, frame + 1)
  claim is_moving(keys, frame) == is_moving(keys, start)
}

// A value that's the nearest to a move's, at one of its frames or at its end.
proof fn is_on_the_move(keys: [Keyframe], move: Move, start: Int, frame: Int, value: Value) {
  require are_rising(keys) and is_moving(keys, start) and move_around(keys, start) == move
  require start <= frame and has_no_key_between(keys, start, frame)
  require value.units == units_at(keys, frame)
  claim move.rounds_to(frame, frame, frame, value)
  claim if frame == move.to.frame { value == move.to.value }
  claim if frame == move.from.frame { value == move.from.value }

  ends_are_exact(move)
  cube_is_positive(move.to.frame - move.from.frame)
  if frame == move.to.frame {
    keyframe_is_exact(keys, next_key(keys, start))
  } else {
    prove is_moving(keys, frame)
  }
}

proof fn rounded_is_close(units: Int, exact: Ratio, weight: Int) {
  require exact.bottom > 0 and weight > 0 and is_rounded(units, 3 * exact.top, 3 * exact.bottom)
  claim are_close(Ratio { top: units * weight, bottom: weight }, exact)
}

// Anywhere in a move that stays at a frame's rounded value, that frame is shown.
pub proof fn still_shows_frame(
  keys: [Keyframe],
  frame: Int,
  from: Value,
  ease: Ease,
  to: Value,
  k: Int,
  n: Int,
) {
  require are_rising(keys)
    and from.units == units_at(keys, frame)
    and stays_put(from, ease, to)
    and n > 0
  claim are_close(eased(from, ease, to, k, n), value_at(keys, frame))

  exact = value_at(keys, frame)
  if move_around(keys, frame) is some(move) {
    length = move.to.frame - move.from.frame
    cube_is_positive(length)
    if is_moving(keys, frame) {
      blossom_is_the_curve(move, frame)
    } else {
      still_value(move.from.value, move.from.ease, move.to.value, frame - move.from.frame, length)
    }
  }

  rounded_is_close(from.units, exact, n * n * n)
}

proof fn still_value(from: Value, ease: Ease, to: Value, k: Int, n: Int) {
  require stays_put(from, ease, to)
  claim eased(from, ease, to, k, n) == Ratio { top: from.units * (n * n * n), bottom: n * n * n }
}

// Whether a new move, from one value to another, is the track's own between two of its frames.
pub spec fn is_part_of(
  keys: [Keyframe],
  start: Int,
  end: Int,
  from: Value,
  ease: Ease,
  to: Value,
) -> Bool {
  are_rising(keys)
    and start < end
    and has_no_key_between(keys, start, end)
    and from.units == units_at(keys, start)
    and is_ease_between(keys, start, end, ease)
    and to.units == units_at(keys, end)
}

pub proof fn still_part_stays_put(
  keys: [Keyframe],
  start: Int,
  end: Int,
  from: Value,
  ease: Ease,
  to: Value,
  frame: Int,
) {
  require is_part_of(keys, start, end, from, ease, to)
    and not is_moving(keys, start)
    and start <= frame < end
  claim stays_put(from, ease, to) and from.units == units_at(keys, frame)

  next = next_key(keys, start)
  if keys.get(next)?.frame == end { keyframe_is_exact(keys, next) }
}

pub proof fn moving_part_shows_frame(
  keys: [Keyframe],
  start: Frame,
  end: Frame,
  from: Value,
  ease: Ease,
  to: Value,
  frame: Int,
) {
  require is_part_of(keys, start, end, from, ease, to)
    and is_moving(keys, start)
    and start <= frame < end
  claim are_close(eased(from, ease, to, frame - start, end - start), value_at(keys, frame))

  if move_around(keys, start) is some(move) {
    is_on_the_move(keys, move, start, start, from)
    is_on_the_move(keys, move, start, end, to)
    if start == move.from.frame and end == move.to.frame {
      is_close_to_itself(from, ease, to, frame - start, end - start)
    } else {
      piece_is_close(
        move,
        Keyframe { frame: start, value: from, ease },
        Keyframe { frame: end, value: to },
        frame,
      )
    }
  }
}
