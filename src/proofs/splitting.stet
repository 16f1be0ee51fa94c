// The lemmas and terms for the proofs in splitting.stet.
part of splitting

pub spec fn view_at(timing: Timing, start: Int) -> View {
  View { document: timing.document, pacing: timing.pacing, start }
}

// Whether the move from `key` to `next` will show what `keys` did at each protected frame, once the
// two are at their new frames.
pub spec fn will_play(
  view: View,
  key: Keyframe,
  next_frame: Int,
  next_value: Value,
  keys: [Keyframe],
) -> Bool {
  opaque
  length = view.new_frame(next_frame) - view.new_frame(key.frame)
  every frame in key.frame..next_frame {
    if length > 0 and is_protected(view.document, view.start + frame) {
      done = view.new_frame(frame) - view.new_frame(key.frame)
      are_close(eased(key.value, key.ease, next_value, done, length), value_at(keys, frame))
    }
  }
}

// Whether these keyframes, and then `end`, are in order and will play as `keys` did.
spec fn are_pieces(view: View, pieces: [Keyframe], end: Keyframe, keys: [Keyframe]) -> Bool {
  every index, key in pieces {
    next = pieces.get(index + 1) else end
    key.frame < next.frame and will_play(view, key, next.frame, next.value, keys)
  }
}

spec fn stands_for(view: View, piece: Keyframe, keys: [Keyframe], index: Int) -> Bool {
  keys.get(index) is some(key)
    and piece.frame == key.frame
    and piece.value == key.value
    and (piece.ease == key.ease or view.is_partly_protected(keys, index))
}

// Whether `split` is `keys`, with the extra keyframes that it needs, but still at the old frames.
pub spec fn is_split_from(view: View, split: [Keyframe], keys: [Keyframe]) -> Bool {
  split.size > 0
    and keys.size > 0
    and stands_for(view, split[0], keys, 0)
    and split[split.size - 1] == keys[keys.size - 1]
    and are_pieces(view, split[..split.size - 1], split[split.size - 1], keys)
    and (every index in 0..keys.size {
      any piece in split { stands_for(view, piece, keys, index) }
    })
    and every piece in split { view.may_have_keyframe(keys, piece.frame) }
}

proof fn still_move_will_play(view: View, keys: [Keyframe], index: Int) {
  require are_rising(keys) and 0 <= index < keys.size - 1

  spec from = keys[index]
  spec to = keys[index + 1]

  require stays_put(from.value, from.ease, to.value)

  claim will_play(view, from, to.frame, to.value, keys)

  length = view.new_frame(to.frame) - view.new_frame(from.frame)
  prove every frame in from.frame..to.frame {
    if length > 0 {
      done = view.new_frame(frame) - view.new_frame(from.frame)
      are_close(eased(from.value, from.ease, to.value, done, length), value_at(keys, frame))
    }
  } by {
    done = view.new_frame(frame) - view.new_frame(from.frame)
    still_values_are_close(
      from.value,
      from.ease,
      to.value,
      done,
      length,
      frame - from.frame,
      to.frame - from.frame,
    )
  }
}

proof fn spared_piece_will_play(
  view: View,
  keys: [Keyframe],
  index: Int,
  key: Keyframe,
  next: Keyframe,
) {
  require are_rising(keys) and 0 <= index < keys.size - 1
  require keys[index].frame <= key.frame and next.frame <= keys[index + 1].frame
  require every frame in key.frame..next.frame {
    are_close(value_between(key, next, frame), value_between(keys[index], keys[index + 1], frame))
  }

  require view.pacing.spares(view.document, view.start + key.frame, view.start + next.frame)
  claim will_play(view, key, next.frame, next.value, keys)
}

proof fn spared_move_will_play(view: View, keys: [Keyframe], index: Int) {
  require are_rising(keys) and 0 <= index < keys.size - 1

  spec from = keys[index]
  spec to = keys[index + 1]

  require view.pacing.spares(view.document, view.start + from.frame, view.start + to.frame)

  claim will_play(view, from, to.frame, to.value, keys)

  prove every frame in from.frame..to.frame {
    are_close(value_between(from, to, frame), value_between(from, to, frame))
  } by {
    is_close_to_itself(from.value, from.ease, to.value, frame - from.frame, to.frame - from.frame)
  }
}
