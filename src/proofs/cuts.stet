// The lemmas and terms that only the proofs in cuts.stet use.
part of cuts

// Whether the two tables undo each other. The first entry of `new_frames` is for the old frame
// `start`.
spec fn are_inverse(new_frames: [Frame], kept: [Frame], start: Int) -> Bool {
  new_frames.size > 0
    and (every frame in new_frames { 0 <= frame - new_frames[0] <= kept.size })
    and every shown, was in kept {
      0 <= was - start < new_frames.size - 1
        and new_frames[was - start] - new_frames[0] == shown
        and every at, frame in new_frames { (was - start < at) == (shown < frame - new_frames[0]) }
    }
}

spec fn are_joins_in(joins: [Frame], kept: [Frame]) -> Bool {
  (every join in joins { 0 < join < kept.size and kept[join] != kept[join - 1] + 1 })
    and every frame in 1..kept.size {
      kept[frame] == kept[frame - 1] + 1 or any join in joins { join == frame }
    }
}

spec fn rise(frames: [Frame]) -> Bool {
  every later, frame in frames {
    every earlier in 0..later { frames[earlier] < frame }
  }
}

// These three are `new_frame`, `old_frame` and `old_end`, with a value for any frame.
pub spec fn Excerpt.landing(self, old_frame: Int) -> Int {
  (@new_frames.get(old_frame) else 0) - (@new_frames.first() else 0)
}

pub spec fn Excerpt.source(self, new_frame: Int) -> Int {
  if @kept.get(new_frame) is some(was) { was - @start } else { @arrival(new_frame) }
}

pub spec fn Excerpt.arrival(self, new_frame: Int) -> Int {
  (@kept.get(new_frame - 1) else 0) + 1 - @start
}

pub spec fn Excerpt.old_length(self) -> Int { @new_frames.size - 1 }

pub spec fn Excerpt.is_for(self, trim: Trim) -> Bool {
  trim.start >= 0 and every frame in 0..=@old_length() { @landing(frame) == trim.new_frame(frame) }
}

pub spec fn Excerpt.keeps(self, frame: Int) -> Bool {
  frame < @old_length() and @landing(frame) < @landing(frame + 1)
}

pub spec fn Excerpt.can_hold(self, keys: [Keyframe]) -> Bool {
  are_rising(keys) and every key in keys { key.frame <= @old_length() }
}

// The frames of a cut all land on its join, and there's a frame that's kept on each side of them.
pub proof fn join_is_a_cut(excerpt: Excerpt, join: Frame) {
  require excerpt.joins.has(join)

  spec first = excerpt.arrival(join)
  spec end = excerpt.source(join)
  claim 0 < first < end < excerpt.old_length()
  claim every frame in 0..=excerpt.old_length() {
    (excerpt.landing(frame) < join) == (frame < first)
      and (excerpt.landing(frame) > join) == (frame > end)
  }
}

pub spec fn Excerpt.can_glide(self, keys: [Keyframe], glides: Glides) -> Bool {
  every join, glide in glides { @joins.has(join) and @is_glide_at(keys, join, glide) }
}

// Whether a glide is part of one move, is around the cut at `join`, and has a frame left.
pub spec fn Excerpt.is_glide_at(self, keys: [Keyframe], join: Int, glide: Glide) -> Bool {
  (any key in keys { key.frame < @arrival(join) })
    and glide.start <= @arrival(join)
    and @source(join) <= glide.end <= @old_length()
    and has_no_key_between(keys, glide.start, glide.end)
    and @landing(glide.start) < @landing(glide.end)
}

pub spec fn is_gliding(glides: Glides, old_frame: Int) -> Bool {
  any _, glide in glides { glide.start <= old_frame < glide.end }
}

// The old frame whose value a keyframe at this new one takes.
spec fn Excerpt.keyed_source(self, glides: Glides, frame: Frame) -> Int {
  if glides.get(frame) is some(glide) and glide.start == @arrival(frame) {
    glide.start
  } else {
    @source(frame)
  }
}

spec fn is_smoothed(glides: Glides, frame: Int) -> Bool {
  0 <= frame <= 65_535 and glides.has(frame)
}

spec fn Excerpt.differs_across(self, keys: [Keyframe], frame: Int) -> Bool {
  0 < frame < @kept.size and units_at(keys, @arrival(frame)) != units_at(keys, @source(frame))
}

spec fn Excerpt.has_jump(self, keys: [Keyframe], glides: Glides, frame: Int) -> Bool {
  @differs_across(keys, frame) and not is_smoothed(glides, frame)
}

spec fn Excerpt.needs_key(self, keys: [Keyframe], glides: Glides, frame: Int) -> Bool {
  opaque
  (any key in keys { @landing(key.frame) == frame })
    or @has_jump(keys, glides, frame)
    or @has_jump(keys, glides, frame + 1)
    or (any _, glide in glides {
      @landing(glide.start) == frame or @landing(glide.end) == frame
    })
    or (0 < frame < @kept.size
      and not is_smoothed(glides, frame)
      and @arrival(frame) != @source(frame)
      and is_moving(keys, @source(frame)))
}

// Whether `frames` has those that a track needs keyframes at, because of this join.
spec fn Excerpt.is_served(
  self,
  keys: [Keyframe],
  glides: Glides,
  join: Frame,
  frames: [Frame],
) -> Bool {
  if glides.get(join) is some(glide) {
    (any frame in frames { frame == @landing(glide.start) })
      and any frame in frames { frame == @landing(glide.end) }
  } else if @has_jump(keys, glides, join) {
    (any frame in frames { frame == join - 1 }) and any frame in frames { frame == join }
  } else {
    not is_moving(keys, @source(join)) or any frame in frames { frame == join }
  }
}

proof fn every_need_is_met(excerpt: Excerpt, keys: [Keyframe], glides: Glides, frames: [Frame]) {
  require every key in keys {
    any frame in frames { frame == excerpt.landing(key.frame) }
  }

  require excerpt.can_glide(keys, glides)
  require every join in excerpt.joins { excerpt.is_served(keys, glides, join, frames) }
  claim every at: Int {
    if excerpt.needs_key(keys, glides, at) {
      any frame in frames { frame == at }
    }
  }

  prove every at in 1..excerpt.kept.size {
    excerpt.arrival(at) == excerpt.source(at) or excerpt.is_served(keys, glides, at, frames)
  }
}

spec fn Excerpt.is_eased_until(
  self,
  keys: [Keyframe],
  glides: Glides,
  key: Keyframe,
  next: Int,
) -> Bool {
  if @has_jump(keys, glides, next) {
    key.ease is :hold
  } else {
    is_ease_between(keys, @source(key.frame), @arrival(next), key.ease)
  }
}

spec fn Excerpt.is_keyed(self, keys: [Keyframe], glides: Glides, now: [Keyframe]) -> Bool {
  are_rising(now)
    and (every key in now {
      key.frame <= @kept.size
        and key.value.units == units_at(keys, @keyed_source(glides, key.frame))
    })
    and (every at in 1..now.size { @is_eased_until(keys, glides, now[at - 1], now[at].frame) })
    and every frame: Int {
      if @needs_key(keys, glides, frame) {
        any key in now { key.frame == frame }
      }
    }
}

spec fn Excerpt.needs_no_key_between(
  self,
  keys: [Keyframe],
  glides: Glides,
  first: Int,
  end: Int,
) -> Bool {
  @can_hold(keys) and 0 <= first < end <= @kept.size and every frame in first + 1..end {
    not @needs_key(keys, glides, frame) and not is_smoothed(glides, frame)
  }
}

// The ends of a glide have keyframes, so a move with a frame outside it is wholly outside it.
proof fn move_is_outside_glides(
  excerpt: Excerpt,
  keys: [Keyframe],
  glides: Glides,
  first: Frame,
  frame: Int,
  end: Frame,
) {
  require excerpt.can_glide(keys, glides) and not is_gliding(glides, excerpt.source(frame))
  require first <= frame < end <= excerpt.kept.size
  require every at in first + 1..end { not excerpt.needs_key(keys, glides, at) }
  claim every at in first + 1..end { not is_smoothed(glides, at) }
  claim excerpt.keyed_source(glides, first) == excerpt.source(first)
  claim if glides.has(end) { excerpt.keyed_source(glides, end) == excerpt.arrival(end) }

  prove every _, glide in glides {
    excerpt.needs_key(keys, glides, excerpt.landing(glide.start))
      and excerpt.needs_key(keys, glides, excerpt.landing(glide.end))
  }
}

proof fn no_key_is_skipped(
  excerpt: Excerpt,
  keys: [Keyframe],
  glides: Glides,
  first: Int,
  end: Int,
) {
  require excerpt.needs_no_key_between(keys, glides, first, end)
  claim has_no_key_between(keys, excerpt.source(first), excerpt.arrival(end))
  claim every frame in first..end {
    excerpt.source(first) <= excerpt.source(frame) < excerpt.arrival(end)
  }

  prove every key in keys { excerpt.needs_key(keys, glides, excerpt.landing(key.frame)) }
}

proof fn moving_part_has_no_cut(
  excerpt: Excerpt,
  keys: [Keyframe],
  glides: Glides,
  first: Int,
  frame: Int,
) {
  require excerpt.needs_no_key_between(keys, glides, first, frame + 1)
    and is_moving(keys, excerpt.source(first))
  decreases frame
  claim excerpt.source(frame) - excerpt.source(first) == frame - first

  if first < frame {
    moving_part_has_no_cut(excerpt, keys, glides, first, frame - 1)
    no_key_is_skipped(excerpt, keys, glides, first, frame + 1)

    // The track is still moving here, so a cut would have needed a keyframe.
    motion.is_one_move(keys, excerpt.source(first), excerpt.source(frame))
  }
}

proof fn move_shows_frame(
  excerpt: Excerpt,
  keys: [Keyframe],
  glides: Glides,
  from: Keyframe,
  to: Keyframe,
  frame: Int,
) {
  require excerpt.needs_no_key_between(keys, glides, from.frame, to.frame)
    and from.frame <= frame < to.frame
  require from.value.units == units_at(keys, excerpt.source(from.frame))
  require excerpt.has_jump(keys, glides, to.frame)
    or to.value.units == units_at(keys, excerpt.arrival(to.frame))
  require excerpt.is_eased_until(keys, glides, from, to.frame)
  claim are_close(value_between(from, to, frame), value_at(keys, excerpt.source(frame)))

  (start, was, end) = (excerpt.source(from.frame), excerpt.source(frame), excerpt.arrival(to.frame))
  (done, length) = (frame - from.frame, to.frame - from.frame)
  no_key_is_skipped(excerpt, keys, glides, from.frame, to.frame)
  if excerpt.has_jump(keys, glides, to.frame) {
    prove excerpt.needs_key(keys, glides, to.frame - 1)
    motion.still_shows_frame(keys, was, from.value, from.ease, to.value, done, length)
  } else if is_moving(keys, start) {
    moving_part_has_no_cut(excerpt, keys, glides, from.frame, frame)
    moving_part_has_no_cut(excerpt, keys, glides, from.frame, to.frame - 1)
    motion.moving_part_shows_frame(keys, start, end, from.value, from.ease, to.value, was)
  } else {
    motion.still_part_stays_put(keys, start, end, from.value, from.ease, to.value, was)
    motion.still_shows_frame(keys, was, from.value, from.ease, to.value, done, length)
  }
}

proof fn track_shows_frame(
  excerpt: Excerpt,
  keys: [Keyframe],
  glides: Glides,
  now: [Keyframe],
  frame: Int,
) {
  require excerpt.can_hold(keys)
    and excerpt.is_keyed(keys, glides, now)
    and 0 <= frame < excerpt.kept.size
  require excerpt.can_glide(keys, glides) and not is_gliding(glides, excerpt.source(frame))
  claim are_close(value_at(now, frame), value_at(keys, excerpt.source(frame)))

  next = now.find_where(key => key.frame > frame) else now.size
  if 0 < next < now.size {
    move_is_outside_glides(excerpt, keys, glides, now[next - 1].frame, frame, now[next].frame)
    move_shows_frame(excerpt, keys, glides, now[next - 1], now[next], frame)
  } else {
    // Before the first keyframe and after the last, both tracks stand still.
    key = now[max(next - 1, 0)]
    prove every each in keys { excerpt.needs_key(keys, glides, excerpt.landing(each.frame)) }
    motion.ends_stand_still(keys, excerpt.source(frame))
    if next == 0 {
      prove not glides.has(key.frame)
      prove not excerpt.needs_key(keys, glides, key.frame - 1)
      motion.ends_stand_still(keys, excerpt.arrival(key.frame))
    } else {
      move_is_outside_glides(excerpt, keys, glides, key.frame, frame, frame + 1)
    }
  }
}
