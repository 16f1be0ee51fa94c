// Which frames are left once some scenes are dropped, and what that leaves of a track.
import ./document { Frame, FrameCount, Keyframe, Scene }
import ./motion { ease_between, move_at, value_of }
import ./survey { Coverage }

// An old frame is one of the input's, and a new frame counts only those that are kept.
pub type Cuts {
  new_frames: List<Frame>,  // where each old frame lands, and then the end
  kept: List<Frame>,        // the old frame that each new one shows
  joins: List<Frame>,       // the new frames that don't follow on from the one before, in order
}

pub fn Cuts.new(frames: FrameCount, dropped: [Scene]) -> Cuts {
  var new_frames: List<Frame> = [0], kept = List<Frame>()
  for frame, is_gone in find_dropped_frames(frames, dropped) {
    if not is_gone { kept.push(frame) }
    new_frames.push(kept.size)
  }

  joins = find_joins(kept)
  Cuts { new_frames, kept, joins }
}

fn find_dropped_frames(frames: FrameCount, dropped: [Scene]) -> List<Bool> {
  var gone = Coverage(frames)
  for scene in dropped { gone.add(scene.start, scene.end) }
  gone.by_frame()
}

fn find_joins(kept: [Frame]) -> List<Frame> {
  var joins = List<Frame>()
  for frame in 1..kept.size {
    if kept[frame] != kept[frame - 1] + 1 { joins.push(frame) }
  }

  joins
}

// A frame that's dropped lands where the next one that's kept does.
pub fn Cuts.new_frame(self, old_frame: Int) -> Frame { @new_frames[old_frame] }

pub fn Cuts.old_frame(self, new_frame: Frame) -> Frame { @kept[new_frame] }

// How many of the old frames from `start` until just before `end` are kept.
pub fn Cuts.frames_left(self, start: Int, end: Int) -> Int { @new_frame(end) - @new_frame(start) }

// What's left of the appearance of a timeline that starts at the old frame `start`. Its methods
// take and return that timeline's own frames.
pub type Excerpt { start: Frame, new_frames: [Frame], kept: [Frame], joins: List<Frame> }

pub fn Cuts.excerpt(self, start: Frame, frames: FrameCount) -> Excerpt {
  (first, end) = (@new_frame(start), @new_frame(start + frames))
  joins = @joins[
    @joins.partition_point(join => join <= first)..@joins.partition_point(join => join < end)
  ]
  Excerpt {
    start,
    new_frames: @new_frames[start..start + frames + 1],
    kept: @kept[first..end],
    joins: joins.map(join => Frame(join - first)),
  }
}

pub fn Excerpt.frames(self) -> FrameCount { @kept.size }

pub fn Excerpt.new_frame(self, old_frame: Frame) -> Frame {
  @new_frames[old_frame] - @new_frames[0]
}

// The old frame that a new one shows, or for the new end, the one that would have come next.
fn Excerpt.old_frame(self, new_frame: Frame) -> Frame {
  if new_frame < @kept.size { @kept[new_frame] - @start } else { @old_end(new_frame) }
}

// Where the frames before this one used to end. At a join, that's the start of the cut.
fn Excerpt.old_end(self, new_frame: Frame) -> Frame { @kept[new_frame - 1] + 1 - @start }

// Returns keyframes that show at each new frame what `keys` showed at its old one. There's one at
// each of the new frames in `extra`, as well as those that the cuts call for.
pub fn Excerpt.keyframes(self, keys: [Keyframe], extra: [Frame] = []) -> List<Keyframe> {
  frames = @frames_to_key(keys, extra)
  List.filled_by(frames.size, index => @keyframe(keys, frames[index], frames.get(index + 1)))
}

// Keyframes that are dropped all land on their cut, where one stands in for them.
fn Excerpt.frames_to_key(self, keys: [Keyframe], extra: [Frame]) -> List<Frame> {
  var frames = keys.map(key => @new_frame(key.frame))
  edges: List<Frame> = @joins + [0, @frames()]
  frames.extend(edges.filter(edge => move_at(keys, @old_frame(edge)) is not none))

  jumps = @joins.filter(join => @jumps_at(keys, join))
  frames.extend(jumps)
  frames.extend(jumps.map(join => Frame(join - 1)))
  frames.extend(extra)
  frames.sort()
  frames.dedup()
  frames
}

fn Excerpt.jumps_at(self, keys: [Keyframe], new_frame: Frame) -> Bool {
  (start, end) = (@old_end(new_frame), @old_frame(new_frame))
  start != end and value_of(keys, start) != value_of(keys, end)
}

// The keyframe for a new frame, given the frame of the one after it.
fn Excerpt.keyframe(self, keys: [Keyframe], frame: Frame, next_frame: Frame?) -> Keyframe {
  start = @old_frame(frame)
  ease = match next_frame {
    none => keys.first_where(key => key.frame == start)?.ease else keys[keys.size - 1].ease
    some(next) if @jumps_at(keys, next) => :hold
    some(next) => ease_between(keys, start, @old_end(next))
  }

  Keyframe { frame, value: value_of(keys, start), ease }
}
