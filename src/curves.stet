// A track's value at each frame, by the formulas in FORMAT.md. Like the player, this is only for
// claims.
import ./document { Ease, Keyframe, Value }
import ./player { are_rising }

// An exact number of thousandths.
pub spec data Ratio { top: Int, bottom: Int }

// Whether two values are at most half a thousandth apart.
pub spec fn are_close(a: Ratio, b: Ratio) -> Bool {
  opaque
  a.bottom > 0
    and b.bottom > 0
    and 2 * (a.top * b.bottom - b.top * a.bottom).abs() <= a.bottom * b.bottom
}

// The value `k` frames into a move of `n`. Each formula has k / n for t, and is multiplied by n³.
pub spec fn eased(from: Value, ease: Ease, to: Value, k: Int, n: Int) -> Ratio {
  opaque
  (a, b, cube) = (from.units, to.units, n * n * n)
  top = match ease {
    :linear => a * cube + (b - a) * k * n * n
    :hold => a * cube
    :ease_in => a * cube + (b - a) * k * k * n
    :ease_out => a * cube + (b - a) * (2 * k * n * n - k * k * n)
    :ease_in_out => a * cube + (b - a) * (3 * k * k * n - 2 * k * k * k)
    :bezier(first, second) => cubic(a, first.units, second.units, b, k, n - k)
  }

  Ratio { top, bottom: cube }
}

pub spec fn cubic(a: Int, first: Int, second: Int, b: Int, done: Int, left: Int) -> Int {
  a * left * left * left
    + 3 * first * left * left * done
    + 3 * second * left * done * done
    + b * done * done * done
}

pub spec fn value_between(from: Keyframe, to: Keyframe, frame: Int) -> Ratio {
  eased(from.value, from.ease, to.value, frame - from.frame, to.frame - from.frame)
}

pub proof fn cube_is_positive(n: Int) {
  require n > 0
  claim n * n * n > 0
}

// A track holds still before its first keyframe, and after its last.
pub spec fn value_at(keys: [Keyframe], frame: Int) -> Ratio {
  opaque
  next = keys.find_where(key => key.frame > frame) else keys.size
  if 0 < next < keys.size { return value_between(keys[next - 1], keys[next], frame) }
  Ratio { top: keys.get(max(next - 1, 0))?.value.units else 0, bottom: 1 }
}

pub proof fn is_close_to_itself(from: Value, ease: Ease, to: Value, k: Int, n: Int) {
  require n > 0
  claim are_close(eased(from, ease, to, k, n), eased(from, ease, to, k, n))
}

pub spec fn stays_put(from: Value, ease: Ease, to: Value) -> Bool {
  match ease {
    :hold => true
    :bezier(first, second) => first == from and second == from and to == from
    else => to == from
  }
}

pub proof fn still_values_are_close(
  from: Value,
  ease: Ease,
  to: Value,
  j: Int,
  m: Int,
  k: Int,
  n: Int,
) {
  require stays_put(from, ease, to) and m > 0 and n > 0
  claim are_close(eased(from, ease, to, j, m), eased(from, ease, to, k, n))
}

pub proof fn value_in_move(keys: [Keyframe], index: Int, frame: Int) {
  require are_rising(keys) and 0 <= index < keys.size - 1
  require keys[index].frame <= frame < keys[index + 1].frame
  claim value_at(keys, frame) == value_between(keys[index], keys[index + 1], frame)
}

pub proof fn value_outside_moves(keys: [Keyframe], frame: Int) {
  require are_rising(keys)

  spec last = keys[keys.size - 1]
  claim if frame < keys[0].frame {
    value_at(keys, frame) == Ratio { top: keys[0].value.units, bottom: 1 }
  }

  claim if frame >= last.frame {
    value_at(keys, frame) == Ratio { top: last.value.units, bottom: 1 }
  }
}
