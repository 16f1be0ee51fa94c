// Which frames are left once some scenes are dropped, and what that leaves of a track.
part proofs/cuts

import ./curves { are_close, value_at, value_between, value_in_move, value_outside_moves }
import ./document { Frame, FrameCount, Keyframe, Scene }
import ./editing { Trim, is_dropped, kept_before }
import ./motion { ease_between, move_at, value_of }
import ./motion { has_no_key_between, is_ease_between, is_moving, units_at }
import ./player { are_rising }
import ./survey { Coverage }

// An old frame is one of the input's, and a new frame counts only those that are kept.
pub type Cuts {
  new_frames: List<Frame>,  // where each old frame lands, and then the end
  kept: List<Frame>,        // the old frame that each new one shows
  joins: List<Frame>,       // the new frames that don't follow on from the one before, in order
  pub readonly dropped: ProofOnly<List<Scene>>,
}
  claim are_inverse(@new_frames, @kept, 0) and @new_frames[0] == 0
  claim are_joins_in(@joins, @kept) and rise(@joins)
  claim every old_frame, frame in @new_frames { frame == kept_before(@dropped, old_frame) }

pub fn Cuts.new(frames: FrameCount, dropped: [Scene]) -> Cuts {
  claim result.dropped == dropped

  var new_frames: List<Frame> = [0], kept = List<Frame>()
  for frame, is_gone in find_dropped_frames(frames, dropped) {
    // Each frame lands after the ones that were kept before it.
    invariant new_frames.size == frame + 1 and new_frames[0] == 0 and new_frames[frame] == kept.size

    if not is_gone { kept.push(frame) }
    new_frames.push(kept.size)
  }

  joins = find_joins(kept)
  Cuts { new_frames, kept, joins, dropped: proof_only(dropped) }
}

fn find_dropped_frames(frames: FrameCount, dropped: [Scene]) -> List<Bool> {
  claim every frame, is_gone in result { is_gone == is_dropped(dropped, frame) }

  var gone = Coverage(frames)
  for index, scene in dropped {
    invariant every frame: Int {
      gone.covers(frame)
        == any done in 0..index { dropped[done].start <= frame < dropped[done].end }
    }

    gone.add(scene.start, scene.end)
  }

  gone.by_frame()
}

fn find_joins(kept: [Frame]) -> List<Frame> {
  claim are_joins_in(result, kept) and rise(result)

  var joins = List<Frame>()
  for frame in 1..kept.size {
    if kept[frame] != kept[frame - 1] + 1 { joins.push(frame) }
  }

  joins
}

// A frame that's dropped lands where the next one that's kept does.
pub fn Cuts.new_frame(self, old_frame: Int) -> Frame {
  claim result == kept_before(@dropped, old_frame)

  @new_frames[old_frame]
}

pub fn Cuts.old_frame(self, new_frame: Frame) -> Frame { @kept[new_frame] }

// How many of the old frames from `start` until just before `end` are kept.
pub fn Cuts.frames_left(self, start: Int, end: Int) -> Int { @new_frame(end) - @new_frame(start) }

// What's left of the appearance of a timeline that starts at the old frame `start`. Its methods
// take and return that timeline's own frames.
pub type Excerpt {
  pub readonly start: Frame,
  new_frames: [Frame],
  kept: [Frame],
  pub readonly joins: List<Frame>,
}
  claim are_inverse(@new_frames, @kept, @start) and @new_frames.size <= 65_536
  claim are_joins_in(@joins, @kept)

pub fn Cuts.excerpt(self, start: Frame, frames: FrameCount) -> Excerpt {
  claim result.old_length() == frames and result.landing(frames) == result.kept.size
  claim result.start == start and result.is_for(Trim { dropped: @dropped, start })

  (first, end) = (@new_frame(start), @new_frame(start + frames))

  joins = @joins[
    @joins.partition_point(join => join <= first)..@joins.partition_point(join => join < end)
  ]
  Excerpt {
    start,
    new_frames: @new_frames[start..start + frames + 1],
    kept: @kept[first..end],
    joins: joins.map(join => Frame(join - first)),
  }
}

pub fn Excerpt.frames(self) -> FrameCount { @kept.size }

pub fn Excerpt.is_whole(self) -> Bool { @new_frame(@new_frames.size - 1) == @new_frames.size - 1 }

pub fn Excerpt.new_frame(self, old_frame: Frame) -> Frame {
  @new_frames[old_frame] - @new_frames[0]
}

// The old frame that a new one shows, or for the new end, the one that would have come next.
pub fn Excerpt.old_frame(self, new_frame: Frame) -> Frame {
  if new_frame < @kept.size { @kept[new_frame] - @start } else { @old_end(new_frame) }
}

// Where the frames before this one used to end. At a join, that's the start of the cut.
pub fn Excerpt.old_end(self, new_frame: Frame) -> Frame { @kept[new_frame - 1] + 1 - @start }

// The old frames between which a move makes up for a cut, in place of jumping at it.
pub data Glide { start: Frame, end: Frame }

// A track's glides, by the join that each one smooths.
pub type Glides = Map<Frame, Glide>

// Returns keyframes that show at each new frame what `keys` showed at its old one, except during
// `glides`. There's one at each of the new frames in `extra`, as well as those that the cuts call
// for.
pub fn Excerpt.keyframes(
  self,
  keys: [Keyframe],
  glides: Glides,
  extra: [Frame] = [],
) -> List<Keyframe> {
  proved require @can_hold(keys) and @can_glide(keys, glides)
  require extra.all(frame => frame <= @kept.size)
  claim are_rising(result)
  claim every frame in 0..@old_length() {
    if @keeps(frame) and not is_gliding(glides, frame) {
      are_close(value_at(result, @landing(frame)), value_at(keys, frame))
    }
  }

  claim every key in keys {
    if @keeps(key.frame) {
      any moved in result {
        moved.frame == @landing(key.frame) and moved.value == key.value
      }
    }
  }

  frames = @frames_to_key(keys, glides, extra)
  now = List.filled_by(frames.size, index => {
    @keyframe(keys, glides, frames[index], frames.get(index + 1))
  })

  prove every key in keys { @needs_key(keys, glides, @landing(key.frame)) }
  prove @is_keyed(keys, glides, now)

  prove every frame in 0..@kept.size {
    if not is_gliding(glides, @source(frame)) {
      are_close(value_at(now, frame), value_at(keys, @source(frame)))
    }
  } by {
    track_shows_frame(self, keys, glides, now, frame)
  }

  prove every index, key in keys { units_at(keys, key.frame) == key.value.units } by {
    motion.keyframe_is_exact(keys, index)
  }

  prove every key in keys {
    if @keeps(key.frame) { @keyed_source(glides, @landing(key.frame)) == key.frame }
  }

  now
}

// Keyframes that are dropped all land on their cut, where one stands in for them.
fn Excerpt.frames_to_key(self, keys: [Keyframe], glides: Glides, extra: [Frame]) -> List<Frame> {
  proved require @can_hold(keys) and every frame in extra { frame <= @kept.size }
  proved require @can_glide(keys, glides)
  claim rise(result) and every frame in result { frame <= @kept.size }
  claim every at: Int {
    if @needs_key(keys, glides, at) {
      any frame in result { frame == at }
    }
  }

  edges: List<Frame> = [0, @frames()]
  moving_edges = edges.filter(edge => move_at(keys, @old_frame(edge)) is not none)
  own = keys.map(key => @new_frame(key.frame))
  needed = own + @frames_at_joins(keys, glides)
  proof every_need_is_met(self, keys, glides, needed)
  in_order(needed + moving_edges + extra)
}

fn Excerpt.frames_at_joins(self, keys: [Keyframe], glides: Glides) -> List<Frame> {
  proved require are_rising(keys)
  claim every frame in result { frame <= @kept.size }
  claim every join in @joins { @is_served(keys, glides, join, result) }

  var frames = List<Frame>()
  for join in @joins {
    if glides.get(join) is some(glide) {
      frames.extend([@new_frame(glide.start), @new_frame(glide.end)])
      continue
    }

    jumps = @jumps_at(keys, join)
    if jumps { frames.push(join - 1) }
    if jumps or move_at(keys, @old_frame(join)) is not none { frames.push(join) }
  }

  frames
}

fn in_order(take frames: List<Frame>) -> List<Frame> {
  claim rise(result) and every frame in result { (old frames).has(frame) }
  claim every frame in old frames { result.has(frame) }

  frames.sort()
  frames.dedup()
  frames
}

fn Excerpt.jumps_at(self, keys: [Keyframe], new_frame: Frame) -> Bool {
  claim if are_rising(keys) { result == @differs_across(keys, new_frame) }

  (start, end) = (@old_end(new_frame), @old_frame(new_frame))
  start != end and value_of(keys, start) != value_of(keys, end)
}

// The keyframe for a new frame, given the frame of the one after it.
fn Excerpt.keyframe(
  self,
  keys: [Keyframe],
  glides: Glides,
  frame: Frame,
  next_frame: Frame?,
) -> Keyframe {
  proved require are_rising(keys)
  claim result.frame == frame and result.value.units == units_at(keys, @keyed_source(glides, frame))
  claim if next_frame is some(next) { @is_eased_until(keys, glides, result, next) }

  start = @old_frame(frame)
  ease = match next_frame {
    none => keys.first_where(key => key.frame == start)?.ease else keys[keys.size - 1].ease
    some(next) if @jumps_at(keys, next) and not glides.has(next) => :hold
    some(next) => ease_between(keys, start, @old_end(next))
  }

  // A glide that starts at its cut sets out from the value that the track had reached.
  is_setting_out = glides.get(frame) is some(glide) and glide.start == @old_end(frame)
  Keyframe {
    frame,
    value: value_of(keys, if is_setting_out { @old_end(frame) } else { start }),
    ease,
  }
}
