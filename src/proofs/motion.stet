// The algebra that shows that a split curve is the same curve.
part of motion

// What `blossom` works out, before it's divided by three times the move's length cubed.
spec fn Move.exact_blossom(self, x: Int, y: Int, z: Int) -> Int {
  opaque
  (a, b) = (@from.value.units, @to.value.units)
  (first, second) = tripled_middle(a, @from.ease, b)
  start = @from.frame
  polar(3 * a, first, second, 3 * b, x - start, y - start, z - start, @to.frame - start)
}

spec fn tripled_middle(a: Int, ease: Ease, b: Int) -> (Int, Int) {
  match ease {
    :linear => (2 * a + b, a + 2 * b)
    :ease_in => (3 * a, 2 * a + b)
    :ease_out => (a + 2 * b, 3 * b)
    :ease_in_out | :hold => (3 * a, 3 * b)
    :bezier(one, other) => (3 * one.units, 3 * other.units)
  }
}

spec fn polar(a: Int, b: Int, c: Int, d: Int, x: Int, y: Int, z: Int, n: Int) -> Int {
  (ab, bc, cd) = (a * (n - x) + b * x, b * (n - x) + c * x, c * (n - x) + d * x)
  (ab * (n - y) + bc * y) * (n - z) + (bc * (n - y) + cd * y) * z
}

spec fn Move.scale(self) -> Int {
  3 * (@to.frame - @from.frame) * (@to.frame - @from.frame) * (@to.frame - @from.frame)
}

// Whether `rounded` is within a half of `exact / scale`.
spec fn is_rounded(rounded: Int, exact: Int, scale: Int) -> Bool {
  -scale <= 2 * (rounded * scale - exact) <= scale
}

// Halves are rounded away from 0.
spec fn nearest(exact: Int, scale: Int) -> Int {
  opaque

  claim if scale > 0 { is_rounded(result, exact, scale) }

  if scale > 0 {
    (2 * exact + if exact < 0 { -scale } else { scale }) / (2 * scale)
  } else {
    0
  }
}

spec fn Move.rounds_to(self, x: Int, y: Int, z: Int, value: Value) -> Bool {
  opaque
  is_rounded(value.units, @exact_blossom(x, y, z), @scale())
}

// Whether `key` starts the piece of the move that runs until `end`.
spec fn Move.has_piece(self, key: Keyframe, end: Int) -> Bool {
  start = key.frame
  @rounds_to(start, start, start, key.value) and @has_ease(start, end, key.ease)
}

spec fn Move.has_ease(self, start: Int, end: Int, ease: Ease) -> Bool {
  match ease {
    :linear => @from.ease is :linear
    :bezier(first, second) =>
      @rounds_to(start, start, end, first) and @rounds_to(start, end, end, second)
    else => false
  }
}

proof fn ends_are_exact(move: Move) {
  spec start = move.from.frame
  spec end = move.to.frame
  claim move.rounds_to(end, end, end, move.to.value)
  claim every value: Value {
    if move.rounds_to(start, start, start, value) { value == move.from.value }
  }

  prove move.exact_blossom(start, start, start) == move.from.value.units * move.scale()
  prove move.scale() > 0
}

proof fn blossom_is_the_curve(move: Move, frame: Int) {
  require move.from.ease is not :hold

  spec value = value_between(move.from, move.to, frame)
  claim move.exact_blossom(frame, frame, frame) == 3 * value.top
    and move.scale() == 3 * value.bottom

  unfold eased(
    move.from.value,
    move.from.ease,
    move.to.value,
    frame - move.from.frame,
    move.to.frame - move.from.frame,
  )
}

// A blossom moves in a straight line as one of its frames does, and their order doesn't matter.
proof fn blossom_is_linear(move: Move, x: Int, y: Int, start: Int, frame: Int, end: Int) {
  claim (end - start) * move.exact_blossom(x, y, frame)
    == (end - frame) * move.exact_blossom(start, x, y)
      + (frame - start) * move.exact_blossom(x, y, end)
  claim move.exact_blossom(x, y, frame) == move.exact_blossom(x, frame, y)
}

proof fn line_is_straight(move: Move, frame: Int) {
  require move.from.ease is :linear

  spec n = move.to.frame - move.from.frame
  spec a = move.from.value.units
  claim move.exact_blossom(frame, frame, frame)
    == 3 * n * n * (a * n + (move.to.value.units - a) * (frame - move.from.frame))
}

proof fn piece_is_the_curve(move: Move, start: Int, frame: Int, end: Int) {
  spec done = frame - start
  spec left = end - frame
  spec length = end - start
  spec first = move.exact_blossom(start, start, start)
  spec last = move.exact_blossom(end, end, end)
  spec whole = length * length * length * move.exact_blossom(frame, frame, frame)
  claim cubic(
    first,
    move.exact_blossom(start, start, end),
    move.exact_blossom(start, end, end),
    last,
    done,
    left,
  ) == whole
  claim if move.from.ease is :linear { (first * left + last * done) * length * length == whole }

  blossom_is_linear(move, start, start, start, frame, end)
  blossom_is_linear(move, start, end, start, frame, end)
  blossom_is_linear(move, end, end, start, frame, end)
  blossom_is_linear(move, start, frame, start, frame, end)
  blossom_is_linear(move, frame, end, start, frame, end)
  blossom_is_linear(move, frame, frame, start, frame, end)
  blossom_is_symmetric(move, end, end, frame)
  if move.from.ease is :linear { line_is_straight(move, end) }
}

proof fn blossom_is_symmetric(move: Move, x: Int, y: Int, z: Int) {
  claim move.exact_blossom(x, y, z) == move.exact_blossom(z, x, y)
}

proof fn weighted_rounding(rounded: Int, exact: Int, scale: Int, weight: Int) {
  require is_rounded(rounded, exact, scale) and weight >= 0
  claim -scale * weight <= 2 * (rounded * weight * scale - exact * weight) <= scale * weight
}

proof fn pieces_draw_the_move(move: Move, key: Keyframe, next: Keyframe) {
  require move.from.ease is not :hold and move.has_piece(key, next.frame)
  require move.rounds_to(next.frame, next.frame, next.frame, next.value)
  claim move.is_drawn_by(key, next)

  prove every frame in key.frame..next.frame {
    are_close(value_between(key, next, frame), value_between(move.from, move.to, frame))
  } by {
    piece_is_close(move, key, next, frame)
  }
}

proof fn piece_is_close(move: Move, key: Keyframe, next: Keyframe, frame: Int) {
  require move.from.ease is not :hold and key.frame <= frame < next.frame
  require move.has_piece(key, next.frame)
    and move.rounds_to(next.frame, next.frame, next.frame, next.value)
  claim are_close(value_between(key, next, frame), value_between(move.from, move.to, frame))

  (start, end, scale) = (key.frame, next.frame, move.scale())
  (done, left, length) = (frame - start, end - frame, end - start)
  (now, was) = (value_between(key, next, frame), value_between(move.from, move.to, frame))
  (first, last) = (move.exact_blossom(start, start, start), move.exact_blossom(end, end, end))
  unfold eased(key.value, key.ease, next.value, done, length)
  blossom_is_the_curve(move, frame)
  piece_is_the_curve(move, start, frame, end)
  cube_is_positive(length)
  cube_is_positive(move.to.frame - move.from.frame)
  if key.ease is :bezier(one, other) {
    cubic_is_close(
      [key.value.units, one.units, other.units, next.value.units],
      [first, move.exact_blossom(start, start, end), move.exact_blossom(start, end, end), last],
      scale,
      done,
      left,
    )
  } else {
    line_is_close(key.value.units, next.value.units, first, last, scale, done, left)
  }

  prove is_near(now.top, now.bottom * move.exact_blossom(frame, frame, frame), scale, now.bottom)
}

// Like `is_rounded`, for numbers that have all been multiplied by `weight`.
spec fn is_near(rounded: Int, exact: Int, scale: Int, weight: Int) -> Bool {
  -scale * weight <= 2 * (rounded * scale - exact) <= scale * weight
}

proof fn cubic_is_close(rounded: [Int], exact: [Int], scale: Int, done: Int, left: Int) {
  require rounded.size == 4 and exact.size == 4 and done >= 0 and left >= 0
  require every at in 0..4 { is_rounded(rounded[at], exact[at], scale) }
  claim is_near(
    cubic(rounded[0], rounded[1], rounded[2], rounded[3], done, left),
    cubic(exact[0], exact[1], exact[2], exact[3], done, left),
    scale,
    (done + left) * (done + left) * (done + left),
  )

  weighted_rounding(rounded[0], exact[0], scale, left * left * left)
  weighted_rounding(rounded[1], exact[1], scale, 3 * left * left * done)
  weighted_rounding(rounded[2], exact[2], scale, 3 * left * done * done)
  weighted_rounding(rounded[3], exact[3], scale, done * done * done)
}

proof fn line_is_close(a: Int, b: Int, first: Int, last: Int, scale: Int, done: Int, left: Int) {
  require is_rounded(a, first, scale) and is_rounded(b, last, scale) and done >= 0 and left >= 0

  spec n = done + left
  claim is_near(
    a * n * n * n + (b - a) * done * n * n,
    (first * left + last * done) * n * n,
    scale,
    n * n * n,
  )
}
