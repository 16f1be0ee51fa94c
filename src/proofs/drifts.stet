// The lemmas and terms that only the proofs in drifts.stet use.
part of drifts

pub spec fn Smoothing.is_for(self, document: Document, dropped: [Scene]) -> Bool {
  @fps == document.fps and every frame: Int {
    if player.is_protected(document, frame) and not is_dropped(dropped, frame) { @spares(frame) }
  }
}

pub spec fn Smoothing.spares(self, frame: Int) -> Bool {
  any each in @protected { each == frame }
}

// Whether the rules let each frame of a glide be smoothed.
pub spec fn Smoothing.allows(self, glide: Glide, track: Track, excerpt: Excerpt) -> Bool {
  every before: Document {
    every trim: Trim {
      if excerpt.is_for(trim) and trim.start == excerpt.start and @is_for(before, trim.dropped) {
        every frame in glide.start..glide.end {
          is_dropped(trim.dropped, trim.start + frame)
            or trim.may_smooth(before, track, excerpt.old_length(), frame)
        }
      }
    }
  }
}

spec fn is_slow_line(
  from: Keyframe,
  to: Keyframe,
  property: Property,
  fps: Int,
  frames: Int,
) -> Bool {
  from.ease is :linear
    and (to.value.units - from.value.units).abs() * fps
      <= (if property is :x | :y { 5000 } else { 10_000 }) * frames
}

// Whether a glide is part of the move, and has no protected frame outside the cut at `join`.
spec fn Smoothing.is_free_part(
  self,
  glide: Glide,
  move: Move,
  join: Int,
  excerpt: Excerpt,
) -> Bool {
  move.from.frame <= glide.start <= excerpt.arrival(join)
    and excerpt.source(join) <= glide.end <= move.to.frame
    and every frame in glide.start..glide.end {
      excerpt.arrival(join) <= frame < excerpt.source(join) or not @spares(excerpt.start + frame)
    }
}

proof fn glide_is_allowed(
  smoothing: Smoothing,
  glide: Glide,
  move: Move,
  join: Frame,
  track: Track,
  excerpt: Excerpt,
) {
  require excerpt.can_hold(track.keyframes) and excerpt.joins.has(join)
  require any at in 1..track.keyframes.size {
    track.keyframes[at - 1] == move.from and track.keyframes[at] == move.to
  }

  require move.from.frame < excerpt.arrival(join)
    and smoothing.is_free_part(glide, move, join, excerpt)

  spec kept = excerpt.landing(move.to.frame) - excerpt.landing(move.from.frame)

  require is_slow_line(move.from, move.to, track.property, smoothing.fps, kept)

  claim smoothing.allows(glide, track, excerpt)

  // The move runs through the cut from `first` to `end`, whose frames are all dropped.
  (first, end) = (excerpt.arrival(join), excerpt.source(join))
  cuts.join_is_a_cut(excerpt, join)  // This is why those frames are dropped.
  prove every trim: Trim {
    if excerpt.is_for(trim) {
      (every frame in first..end { is_dropped(trim.dropped, trim.start + frame) })
        and trim.is_drift(move.from, move.to, track.property, smoothing.fps)
        and trim.runs_through_a_cut(move.from.frame, move.to.frame, excerpt.old_length())
    }
  } by {
    prove every frame in first..end { is_dropped(trim.dropped, trim.start + frame) } by {
      prove trim.new_frame(frame) == trim.new_frame(frame + 1)
    }
  }
}
