// Finds the slow moves that can carry on across a cut, for --smooth.
import ./cuts { Excerpt, Glide, Glides }
import ./document { Frame, FrameRate, Keyframe, Property, Track }
import ./motion { Move, move_at }

// What it takes to judge the drifts in one try.
pub type Smoothing { fps: FrameRate }

pub fn Smoothing.glides(self, track: Track, excerpt: Excerpt) -> Glides {
  var glides = Glides()
  for join in excerpt.joins {
    if @glide_at(join, track, excerpt) is some(glide) { glides[join] = glide }
  }

  glides
}

// A cut at either end of a timeline has no join, so the track plays on both sides of this one.
fn Smoothing.glide_at(self, join: Frame, track: Track, excerpt: Excerpt) -> Glide? {
  move = try move_at(track.keyframes, excerpt.old_frame(join - 1))
  if move.to.frame < excerpt.old_frame(join) { return none }
  if not @is_drift(move.from, move.to, track.property, excerpt) { return none }

  Glide { start: move.from.frame, end: move.to.frame }
}

fn Smoothing.is_drift(
  self,
  from: Keyframe,
  to: Keyframe,
  property: Property,
  excerpt: Excerpt,
) -> Bool {
  (start, end) = (excerpt.new_frame(from.frame), excerpt.new_frame(to.frame))
  if from.ease is not :linear or start == end { return false }

  squeezed = Move { from: Keyframe { ..from, frame: start }, to: Keyframe { ..to, frame: end } }
  not squeezed.is_busy(property, @fps)
}
