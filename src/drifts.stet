// Finds the slow moves that can carry on across a cut, for --smooth.
import ./cuts { Cuts, Excerpt, Glide, Glides }
import ./document { Frame, FrameRate, Keyframe, Property, Track }
import ./motion { Move, move_at, value_of }

// What it takes to judge the drifts in one try.
pub type Smoothing {
  fps: FrameRate,
  protected: List<Frame>,  // the input's protected frames that are kept, in order
}

// `is_protected` says that of each of the input's frames.
pub fn Smoothing.new(fps: FrameRate, is_protected: [Bool], cuts: Cuts) -> Smoothing {
  var protected = List<Frame>()
  for frame in 0..is_protected.size {
    if is_protected[frame] and cuts.frames_left(frame, frame + 1) > 0 { protected.push(frame) }
  }

  Smoothing { fps, protected }
}

pub fn Smoothing.glides(self, track: Track, excerpt: Excerpt) -> Glides {
  var glides = Glides()
  for join in excerpt.joins {
    if @glide_at(join, track, excerpt) is some(glide) { glides[join] = glide }
  }

  glides
}

// A cut at either end of a timeline has no join, so the track plays on both sides of this one.
fn Smoothing.glide_at(self, join: Frame, track: Track, excerpt: Excerpt) -> Glide? {
  move = try move_at(track.keyframes, excerpt.old_frame(join - 1))
  if move.to.frame < excerpt.old_frame(join) { return none }
  if not @is_drift(move.from, move.to, track.property, excerpt) { return none }

  // Protected frames keep their speed, so the rest may have too far to go.
  glide = @unprotected_part(move, join, excerpt)
  from = Keyframe { frame: glide.start, value: value_of(track.keyframes, glide.start) }
  to = Keyframe { frame: glide.end, value: value_of(track.keyframes, glide.end) }
  if @is_drift(from, to, track.property, excerpt) { glide } else { none }
}

// As much of a move as lies between the nearest protected frames on each side of a join.
fn Smoothing.unprotected_part(self, move: Move, join: Frame, excerpt: Excerpt) -> Glide {
  after_cut = excerpt.start + excerpt.old_frame(join)
  next = @protected.partition_point(frame => frame < after_cut)
  var start: Int = move.from.frame, end: Int = move.to.frame
  if @protected.get(next - 1) is some(frame) { start = max(start, frame + 1 - excerpt.start) }
  if @protected.get(next) is some(frame) { end = min(end, frame - excerpt.start) }
  Glide { start, end }
}

fn Smoothing.is_drift(
  self,
  from: Keyframe,
  to: Keyframe,
  property: Property,
  excerpt: Excerpt,
) -> Bool {
  (start, end) = (excerpt.new_frame(from.frame), excerpt.new_frame(to.frame))
  if from.ease is not :linear or start == end { return false }

  squeezed = Move { from: Keyframe { ..from, frame: start }, to: Keyframe { ..to, frame: end } }
  not squeezed.is_busy(property, @fps)
}
