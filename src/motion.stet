// What happens to a value between one keyframe and the next.
part proofs/motion, proofs/tracks

import ./curves { are_close, cube_is_positive, cubic, eased, value_between }
import ./curves {
  Ratio, is_close_to_itself, stays_put, value_at, value_in_move, value_outside_moves,
}
import ./document { Ease, Frame, FrameRate, Keyframe, Property, Value }
import ./player { are_rising }

pub data Move { from: Keyframe, to: Keyframe } where from.frame < to.frame

// The most that a property can change in a second, and still count as changing little.
table quiet_limit(property: Property) -> Value {
  :x or :y  => 5
  :scale    => 10
  :rotation => 10
  :opacity  => 10
}

// Holds that are this brief, or briefer, read as flip-book animation and not as stills.
const flip_book_steps_per_second = 4

pub fn Move.frames(self) -> Int { @to.frame - @from.frame }

// A move is judged by its average speed, so that the gentle ends of a fast ease aren't stretched.
pub fn Move.is_busy(self, property: Property, fps: FrameRate) -> Bool {
  if @from.ease is :hold and @frames() * flip_book_steps_per_second > fps { return false }
  @travel() * fps > quiet_limit(property).units * @frames()
}

// How far the value goes, in thousandths. A curve is measured through its control values, so that
// one which swings out and comes back doesn't pass for a still.
fn Move.travel(self) -> Int {
  start = @from.value.units
  end = @to.value.units
  :bezier(first, second) = @from.ease else return (end - start).abs()
  (first.units - start).abs() + (second.units - first.units).abs() + (end - second.units).abs()
}

// Whether the value stays put for the whole move, so that it has no speed to keep.
pub fn Move.is_still(self) -> Bool { @from.ease is :hold or @travel() == 0 }

// Returns keyframes that draw the same curve, one where the move starts and one at each of
// `splits`. Each value is rounded to a thousandth, so the curve is off by at most half of one.
pub fn Move.split_at(self, splits: [Frame]) -> List<Keyframe> {
  require not @is_still()
  claim result.size == splits.size + 1 and result[0].frame == @from.frame
  claim result[0].value == @from.value
    and every index, frame in splits { result[index + 1].frame == frame }
  claim every index, key in result { @is_drawn_by(key, result.get(index + 1) else @to) }

  starts = [@from.frame] + splits
  ends = splits + [@to.frame]
  pieces = List.filled_by(starts.size, index => @piece(starts[index], ends[index]))
  proof ends_are_exact(self)
  prove every index, key in pieces { @is_drawn_by(key, pieces.get(index + 1) else @to) } by {
    pieces_draw_the_move(self, key, pieces.get(index + 1) else @to)
  }

  pieces
}

// Whether two keyframes give this move's value at each frame between them.
pub spec fn Move.is_drawn_by(self, key: Keyframe, next: Keyframe) -> Bool {
  every frame in key.frame..next.frame {
    are_close(value_between(key, next, frame), value_between(@from, @to, frame))
  }
}

fn Move.piece(self, start: Frame, end: Frame) -> Keyframe {
  claim result.frame == start and @has_piece(result, end)

  curve = Ease.bezier(@blossom([start, start, end]), @blossom([start, end, end]))
  ease: Ease = if @from.ease is :linear { :linear } else { curve }
  Keyframe { frame: start, value: @blossom([start, start, start]), ease }
}

// De Casteljau's construction, with its own frame for each of the three rounds. One frame three
// times gives the curve's value there, and two frames give a control value of the piece between
// them.
fn Move.blossom(self, frames: [Frame; 3]) -> Value {
  claim @rounds_to(frames[0], frames[1], frames[2], result)
  claim result.units == nearest(@exact_blossom(frames[0], frames[1], frames[2]), @scale())

  var points = @tripled_controls(), scale = i128(3)
  for round, frame in frames {
    for at in 0..3 - round {
      points[at] = points[at] * (@to.frame - frame) + points[at + 1] * (frame - @from.frame)
    }

    scale *= @frames()
  }

  prove scale == @scale() and scale > 0
  prove points[0] == @exact_blossom(frames[0], frames[1], frames[2])

  Value.units(Int(divide_to_nearest(points[0], scale)))
}

fn divide_to_nearest(top: i128, bottom: i128) -> i128 {
  claim if bottom > 0 {
    is_rounded(result, top, bottom) and result == nearest(top, bottom)
  }

  half = if top < 0 { -bottom } else { bottom }
  (2 * top + half) / (2 * bottom)
}

// Every ease but a hold is a cubic Bézier curve. Its four values are tripled to keep them whole.
fn Move.tripled_controls(self) -> [i128; 4] {
  spec a = @from.value.units
  spec b = @to.value.units
  claim result[0] == 3 * a and result[3] == 3 * b
  claim result[1] == tripled_middle(a, @from.ease, b).0
    and result[2] == tripled_middle(a, @from.ease, b).1

  start = i128(@from.value.units)
  end = i128(@to.value.units)
  (first, second) = match @from.ease {
    :linear => (2 * start + end, start + 2 * end)
    :ease_in => (3 * start, 2 * start + end)
    :ease_out => (start + 2 * end, 3 * end)
    :ease_in_out => (3 * start, 3 * end)
    :bezier(one, other) => (3 * i128(one.units), 3 * i128(other.units))
    :hold => panic("a hold is never split")
  }

  [3 * start, first, second, 3 * end]
}

// The move that's changing a track's value at this frame, if one is.
pub fn move_at(keys: [Keyframe], frame: Frame) -> Move? {
  claim if are_rising(keys) {
    (result is not none) == is_moving(keys, frame)
      and (result is none or result == move_around(keys, frame))
  }

  next = keys.partition_point(key => key.frame <= frame)
  move = Move { from: try keys.get(next - 1), to: try keys.get(next) }
  if move.is_still() { none } else { move }
}

// A track's value at a frame, to the nearest thousandth.
pub fn value_of(keys: [Keyframe], frame: Frame) -> Value {
  claim if are_rising(keys) { result.units == units_at(keys, frame) }

  if move_at(keys, frame) is some(move) { return move.blossom([frame, frame, frame]) }
  next = keys.partition_point(key => key.frame <= frame)
  if next == 0 { keys[0].value } else { keys[next - 1].value }
}

// The ease that draws a track from `start` to `end`, which have no keyframe between them.
pub fn ease_between(keys: [Keyframe], start: Frame, end: Frame) -> Ease {
  claim if are_rising(keys) { is_ease_between(keys, start, end, result) }

  next = keys.partition_point(key => key.frame <= start)
  if next == 0 or next == keys.size { return :linear }

  move = Move { from: keys[next - 1], to: keys[next] }
  is_whole = start == move.from.frame and end == move.to.frame
  if is_whole or move.is_still() { move.from.ease } else { move.piece(start, end).ease }
}
