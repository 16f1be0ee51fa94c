// The lemmas and terms that only the proofs in cuts.stet use.
part of cuts

// Whether the two tables undo each other. The first entry of `new_frames` is for the old frame
// `start`.
spec fn are_inverse(new_frames: [Frame], kept: [Frame], start: Int) -> Bool {
  new_frames.size > 0
    and (every frame in new_frames { 0 <= frame - new_frames[0] <= kept.size })
    and every shown, was in kept {
      0 <= was - start < new_frames.size - 1
        and new_frames[was - start] - new_frames[0] == shown
        and every at, frame in new_frames { (was - start < at) == (shown < frame - new_frames[0]) }
    }
}

spec fn are_joins_in(joins: [Frame], kept: [Frame]) -> Bool {
  (every join in joins { 0 < join < kept.size }) and every frame in 1..kept.size {
    kept[frame] == kept[frame - 1] + 1 or any join in joins { join == frame }
  }
}

spec fn rise(frames: [Frame]) -> Bool {
  every later, frame in frames {
    every earlier in 0..later { frames[earlier] < frame }
  }
}

// These three are `new_frame`, `old_frame` and `old_end`, with a value for any frame.
pub spec fn Excerpt.landing(self, old_frame: Int) -> Int {
  (@new_frames.get(old_frame) else 0) - (@new_frames.first() else 0)
}

spec fn Excerpt.source(self, new_frame: Int) -> Int {
  if @kept.get(new_frame) is some(was) { was - @start } else { @arrival(new_frame) }
}

spec fn Excerpt.arrival(self, new_frame: Int) -> Int {
  (@kept.get(new_frame - 1) else 0) + 1 - @start
}

pub spec fn Excerpt.old_length(self) -> Int { @new_frames.size - 1 }

pub spec fn Excerpt.is_for(self, trim: Trim) -> Bool {
  trim.start >= 0 and every frame in 0..=@old_length() { @landing(frame) == trim.new_frame(frame) }
}

pub spec fn Excerpt.keeps(self, frame: Int) -> Bool {
  frame < @old_length() and @landing(frame) < @landing(frame + 1)
}

pub spec fn Excerpt.can_hold(self, keys: [Keyframe]) -> Bool {
  are_rising(keys) and every key in keys { key.frame <= @old_length() }
}

spec fn Excerpt.has_jump(self, keys: [Keyframe], frame: Int) -> Bool {
  0 < frame < @kept.size and units_at(keys, @arrival(frame)) != units_at(keys, @source(frame))
}

spec fn Excerpt.needs_key(self, keys: [Keyframe], frame: Int) -> Bool {
  opaque
  (any key in keys { @landing(key.frame) == frame })
    or @has_jump(keys, frame)
    or @has_jump(keys, frame + 1)
    or (0 < frame < @kept.size
      and @arrival(frame) != @source(frame)
      and is_moving(keys, @source(frame)))
}

// Whether `frames` has those that a track needs keyframes at, because of this join.
spec fn Excerpt.is_served(self, keys: [Keyframe], join: Int, frames: [Frame]) -> Bool {
  if @has_jump(keys, join) {
    (any frame in frames { frame == join - 1 }) and any frame in frames { frame == join }
  } else {
    not is_moving(keys, @source(join)) or any frame in frames { frame == join }
  }
}

proof fn every_need_is_met(excerpt: Excerpt, keys: [Keyframe], frames: [Frame]) {
  require every key in keys {
    any frame in frames { frame == excerpt.landing(key.frame) }
  }

  require every join in excerpt.joins { excerpt.is_served(keys, join, frames) }
  claim every at: Int {
    if excerpt.needs_key(keys, at) {
      any frame in frames { frame == at }
    }
  }

  prove every at in 1..excerpt.kept.size {
    excerpt.arrival(at) == excerpt.source(at) or excerpt.is_served(keys, at, frames)
  }
}

spec fn Excerpt.is_eased_until(self, keys: [Keyframe], key: Keyframe, next: Int) -> Bool {
  if @has_jump(keys, next) {
    key.ease is :hold
  } else {
    is_ease_between(keys, @source(key.frame), @arrival(next), key.ease)
  }
}

spec fn Excerpt.is_keyed(self, keys: [Keyframe], now: [Keyframe]) -> Bool {
  are_rising(now)
    and (every key in now {
      key.frame <= @kept.size and key.value.units == units_at(keys, @source(key.frame))
    })
    and (every at in 1..now.size { @is_eased_until(keys, now[at - 1], now[at].frame) })
    and every frame: Int {
      if @needs_key(keys, frame) {
        any key in now { key.frame == frame }
      }
    }
}

spec fn Excerpt.needs_no_key_between(self, keys: [Keyframe], first: Int, end: Int) -> Bool {
  @can_hold(keys)
    and 0 <= first < end <= @kept.size
    and every frame in first + 1..end { not @needs_key(keys, frame) }
}

proof fn no_key_is_skipped(excerpt: Excerpt, keys: [Keyframe], first: Int, end: Int) {
  require excerpt.needs_no_key_between(keys, first, end)
  claim has_no_key_between(keys, excerpt.source(first), excerpt.arrival(end))
  claim every frame in first..end {
    excerpt.source(first) <= excerpt.source(frame) < excerpt.arrival(end)
  }

  prove every key in keys { excerpt.needs_key(keys, excerpt.landing(key.frame)) }
}

proof fn moving_part_has_no_cut(excerpt: Excerpt, keys: [Keyframe], first: Int, frame: Int) {
  require excerpt.needs_no_key_between(keys, first, frame + 1)
    and is_moving(keys, excerpt.source(first))
  decreases frame
  claim excerpt.source(frame) - excerpt.source(first) == frame - first

  if first < frame {
    moving_part_has_no_cut(excerpt, keys, first, frame - 1)
    no_key_is_skipped(excerpt, keys, first, frame + 1)
    motion.is_one_move(keys, excerpt.source(first), excerpt.source(frame))
    prove not excerpt.needs_key(keys, frame)
  }
}

proof fn move_shows_frame(
  excerpt: Excerpt,
  keys: [Keyframe],
  from: Keyframe,
  to: Keyframe,
  frame: Int,
) {
  require excerpt.needs_no_key_between(keys, from.frame, to.frame)
    and from.frame <= frame < to.frame
  require from.value.units == units_at(keys, excerpt.source(from.frame))
  require to.value.units == units_at(keys, excerpt.source(to.frame))
  require excerpt.is_eased_until(keys, from, to.frame)
  claim are_close(value_between(from, to, frame), value_at(keys, excerpt.source(frame)))

  (start, was, end) = (excerpt.source(from.frame), excerpt.source(frame), excerpt.arrival(to.frame))
  (done, length) = (frame - from.frame, to.frame - from.frame)
  no_key_is_skipped(excerpt, keys, from.frame, to.frame)
  if excerpt.has_jump(keys, to.frame) {
    prove excerpt.needs_key(keys, to.frame - 1)
    motion.still_shows_frame(keys, was, from.value, from.ease, to.value, done, length)
  } else if is_moving(keys, start) {
    moving_part_has_no_cut(excerpt, keys, from.frame, frame)
    moving_part_has_no_cut(excerpt, keys, from.frame, to.frame - 1)
    motion.moving_part_shows_frame(keys, start, end, from.value, from.ease, to.value, was)
  } else {
    motion.still_part_stays_put(keys, start, end, from.value, from.ease, to.value, was)
    motion.still_shows_frame(keys, was, from.value, from.ease, to.value, done, length)
  }
}

proof fn track_shows_frame(excerpt: Excerpt, keys: [Keyframe], now: [Keyframe], frame: Int) {
  require excerpt.can_hold(keys) and excerpt.is_keyed(keys, now) and 0 <= frame < excerpt.kept.size
  claim are_close(value_at(now, frame), value_at(keys, excerpt.source(frame)))

  next = now.find_where(key => key.frame > frame) else now.size
  if 0 < next < now.size {
    value_in_move(now, next - 1, frame)
    move_shows_frame(excerpt, keys, now[next - 1], now[next], frame)
  } else {
    // Before the first keyframe and after the last, both tracks stand still.
    key = now[max(next - 1, 0)]
    prove every each in keys { excerpt.needs_key(keys, excerpt.landing(each.frame)) }
    motion.ends_stand_still(keys, excerpt.source(frame))
    if next == 0 {
      prove not excerpt.needs_key(keys, key.frame - 1)
      prove excerpt.source(frame) < excerpt.arrival(key.frame) <= keys[0].frame
      motion.ends_stand_still(keys, excerpt.arrival(key.frame))
    } else {
      motion.ends_stand_still(keys, excerpt.source(key.frame))
    }

    value_outside_moves(now, frame)
    motion.still_shows_frame(keys, excerpt.source(frame), key.value, :hold, key.value, 0, 1)
  }
}
