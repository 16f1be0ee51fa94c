// Finds the slow moves that can carry on across a cut, for --smooth.
part proofs/drifts

import ./cuts { Cuts, Excerpt, Glide, Glides }
import ./document { Document, Frame, FrameRate, Keyframe, Property, Scene, Track }
import ./editing { Trim, is_dropped }
import ./motion { Move, move_at, value_of }
import ./player

// What it takes to judge the drifts in one try.
pub type Smoothing {
  fps: FrameRate,
  protected: List<Frame>,  // the input's protected frames that are kept, in order
}
  claim @protected.is_sorted()

// `is_protected` says that of each of the input's frames.
pub fn Smoothing.new(fps: FrameRate, is_protected: [Bool], cuts: Cuts) -> Smoothing {
  claim result.fps == fps
  claim every frame in 0..is_protected.size {
    if is_protected[frame] and not is_dropped(cuts.dropped, frame) { result.spares(frame) }
  }

  var protected = List<Frame>()
  for frame in 0..is_protected.size {
    invariant protected.is_sorted() and every each in protected { each < frame }

    if is_protected[frame] and cuts.frames_left(frame, frame + 1) > 0 { protected.push(frame) }
  }

  Smoothing { fps, protected }
}

pub fn Smoothing.glides(self, track: Track, excerpt: Excerpt) -> Glides {
  proved require excerpt.can_hold(track.keyframes)
  claim excerpt.can_glide(track.keyframes, result)
  claim every _, glide in result { @allows(glide, track, excerpt) }

  var glides = Glides()
  for join in excerpt.joins {
    if @glide_at(join, track, excerpt) is some(glide) { glides[join] = glide }
  }

  glides
}

// A cut at either end of a timeline has no join, so the track plays on both sides of this one.
fn Smoothing.glide_at(self, join: Frame, track: Track, excerpt: Excerpt) -> Glide? {
  proved require excerpt.can_hold(track.keyframes) and excerpt.joins.has(join)
  claim if result is some(glide) {
    excerpt.is_glide_at(track.keyframes, join, glide) and @allows(glide, track, excerpt)
  }

  move = try move_at(track.keyframes, excerpt.old_frame(join - 1))
  if move.to.frame < excerpt.old_frame(join) { return none }
  if not @is_drift(move.from, move.to, track.property, excerpt) { return none }

  // Protected frames keep their speed, so the rest may have too far to go.
  glide = @unprotected_part(move, join, excerpt)
  proof glide_is_allowed(self, glide, move, join, track, excerpt)
  from = Keyframe { frame: glide.start, value: value_of(track.keyframes, glide.start) }
  to = Keyframe { frame: glide.end, value: value_of(track.keyframes, glide.end) }
  if @is_drift(from, to, track.property, excerpt) { glide } else { none }
}

// As much of a move as lies between the nearest protected frames on each side of a join.
fn Smoothing.unprotected_part(self, move: Move, join: Frame, excerpt: Excerpt) -> Glide {
  proved require move.from.frame < excerpt.arrival(join) and excerpt.source(join) <= move.to.frame
  claim @is_free_part(result, move, join, excerpt)

  earlier = @protected_before(excerpt.start + excerpt.old_end(join))
  later = @protected_before(excerpt.start + excerpt.old_frame(join))
  var start: Int = move.from.frame, end: Int = move.to.frame
  if @protected.get(earlier - 1) is some(frame) { start = max(start, frame + 1 - excerpt.start) }
  if @protected.get(later) is some(frame) { end = min(end, frame - excerpt.start) }
  Glide { start, end }
}

fn Smoothing.protected_before(self, end: Int) -> Size {
  @protected.partition_point(frame => frame < end)
}

fn Smoothing.is_drift(
  self,
  from: Keyframe,
  to: Keyframe,
  property: Property,
  excerpt: Excerpt,
) -> Bool {
  spec kept = excerpt.landing(to.frame) - excerpt.landing(from.frame)
  claim result == (kept > 0 and is_slow_line(from, to, property, @fps, kept))

  (start, end) = (excerpt.new_frame(from.frame), excerpt.new_frame(to.frame))
  if from.ease is not :linear or start == end { return false }

  squeezed = Move { from: Keyframe { ..from, frame: start }, to: Keyframe { ..to, frame: end } }
  not squeezed.is_busy(property, @fps)
}
