// Splits a move that's partly protected at the protected edges, so that each piece can be stretched
// as a whole. Nothing is dropped here, as it is at a cut.
part proofs/splitting

import ./curves { are_close, eased, is_close_to_itself, stays_put, still_values_are_close }
import ./curves { value_at, value_between }
import ./document { Frame, Keyframe, Value }
import ./motion { Move }
import ./player { are_rising, is_protected }
import ./promises { View }
import ./timing { Timing }

// Returns the keyframes at their old frames, with any more that their moves need.
pub fn split_moves(keys: [Keyframe], start: Frame, timing: Timing) -> List<Keyframe> {
  proved require are_rising(keys)
  spec view = view_at(timing, start)
  claim is_split_from(view, result, keys)

  var split = List<Keyframe>()
  for index in 0..keys.size - 1 {
    // The moves so far will play as they did wherever they're protected.
    invariant are_pieces(view, split, keys[index], keys)

    split.append(split_move(keys, index, start, timing))
  }

  split.push(keys[keys.size - 1])
  split
}

// Returns the keyframe at `index`, and any more that its move needs to keep its speed where it's
// protected.
fn split_move(keys: [Keyframe], index: Size, start: Frame, timing: Timing) -> List<Keyframe> {
  require index < keys.size - 1
  proved require are_rising(keys)
  spec view = view_at(timing, start)
  claim result.size > 0 and stands_for(view, result[0], keys, index)
  claim are_pieces(view, result, keys[index + 1], keys)
  claim every piece in result { view.may_have_keyframe(keys, piece.frame) }

  move = Move { from: keys[index], to: keys[index + 1] }
  if move.is_still() {
    proof still_move_will_play(view, keys, index)
    return [move.from]
  }

  splits = timing.splits_to_protect(start + move.from.frame, start + move.to.frame)
  if splits.is_empty() {
    proof spared_move_will_play(view, keys, index)
    return [move.from]
  }

  pieces = move.split_at(splits.map(edge => Frame(edge - start)))
  prove every at, key in pieces {
    next = pieces.get(at + 1) else move.to
    will_play(view, key, next.frame, next.value, keys)
  } by {
    spared_piece_will_play(view, keys, index, key, pieces.get(at + 1) else move.to)
  }

  pieces
}
