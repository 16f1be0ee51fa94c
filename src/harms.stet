// What must never happen to an advertisement, said of just the old document and the new one. These
// follow from `is_retiming`, and so they show that it asks for enough.
import ./curves { Ratio, are_close, value_at }
import ./document { Document, Frame, Scene, Track }
import ./editing { Trim, is_a_try, is_dropped, kept_before, spare_scenes }
import ./pacing { Pacing, lands_after, lands_before, protected_run_keeps_length }
import ./player { Route, are_rising, follow, is_event, is_protected, stays_inside }
import ./promises { View, is_retiming }

// One appearance of a track, a text or a protected span, by its position among its timeline's.
pub spec data Place { route: Route, index: Int }

// A keyframe, at its frame of the main timeline.
pub spec data Beat { frame: Int, units: Int }

spec fn beats(document: Document, track: Place) -> List<Beat> {
  shown = follow(document, track.route) else return []
  found = document.timelines[shown.position].tracks.get(track.index) else return []
  found.keyframes.map(key => Beat { frame: shown.start + key.frame, units: key.value.units })
}

// No keyframe is lost, and no two anywhere in the picture change order, meet or part.
pub proof fn keyframes_keep_their_order(
  before: Document,
  after: Document,
  pacing: Pacing,
  one: Place,
  other: Place,
) {
  require is_retiming(before, after, pacing)
  claim every a in beats(before, one) {
    every b in beats(before, other) {
      any new_a in beats(after, one) {
        any new_b in beats(after, other) {
          new_a.units == a.units
            and new_b.units == b.units
            and (new_a.frame < new_b.frame) == (a.frame < b.frame)
            and (new_a.frame == new_b.frame) == (a.frame == b.frame)
        }
      }
    }
  }

  beats_follow_pacing(before, after, pacing, one)
}

proof fn beats_follow_pacing(before: Document, after: Document, pacing: Pacing, track: Place) {
  require is_retiming(before, after, pacing)
  claim every beat in beats(before, track) {
    0 <= beat.frame <= 65_535
      and is_event(before, beat.frame)
      and any moved in beats(after, track) {
        moved.units == beat.units and moved.frame == pacing.at(beat.frame)
      }
  }

  stays_inside(before, track.route)
  if follow(before, track.route) is some(was) and follow(after, track.route) is some(now) {
    timeline = before.timelines[was.position]
    if timeline.tracks.get(track.index) is some(found) {
      moved = after.timelines[now.position].tracks[track.index]
      view = View { document: before, pacing, start: was.start }
      prove view.has_track(found, moved)
    }
  }
}

// No appearance of a text is lost, changed or too brief to read.
pub proof fn texts_can_be_read(before: Document, after: Document, pacing: Pacing, route: Route) {
  require is_retiming(before, after, pacing)
  claim if follow(before, route) is some(was) {
    follow(after, route) is some(now) and every at, text in before.timelines[was.position].texts {
      after.timelines[now.position].texts.get(at) is some(moved)
        and moved.words == text.words
        and moved.end - moved.start >= text.minimum
    }
  }
}

// Some frames of the main timeline.
pub spec data Span { start: Int, end: Int }

spec fn protected_span(document: Document, place: Place) -> Span? {
  shown = try follow(document, place.route)
  span = try document.timelines[shown.position].protected.get(place.index)
  Span { start: shown.start + span.start, end: shown.start + span.end }
}

// A track's value at a frame of the main timeline, or none if it isn't on screen.
spec fn seen(document: Document, track: Place, frame: Int) -> Ratio? {
  shown = try follow(document, track.route)
  timeline = document.timelines[shown.position]
  found = try timeline.tracks.get(track.index)
  if 0 <= frame - shown.start < timeline.frames {
    value_at(found.keyframes, frame - shown.start)
  } else {
    none
  }
}

spec fn look_alike(one: Ratio?, other: Ratio?) -> Bool {
  match (one, other) {
    (some(a), some(b)) => are_close(a, b)
    (none, none) => true
    else => false
  }
}

// A protected passage is never longer or shorter, and nothing that's on screen during it, in any
// timeline, is ever off by more than half a thousandth.
pub proof fn protected_passages_look_the_same(
  before: Document,
  after: Document,
  pacing: Pacing,
  passage: Place,
  track: Place,
) {
  require is_retiming(before, after, pacing)
  claim if protected_span(before, passage) is some(was) {
    protected_span(after, passage) is some(now)
      and now.end - now.start == was.end - was.start
      and every step in 0..was.end - was.start {
        look_alike(seen(after, track, now.start + step), seen(before, track, was.start + step))
      }
  }

  if protected_span(before, passage) is some(was) {
    stays_inside(before, passage.route)

    protected_run_keeps_length(before, pacing, was.start, was.end)
    prove every step in 0..was.end - was.start {
      look_alike(
        seen(after, track, pacing.at(was.start) + step),
        seen(before, track, was.start + step),
      )
    } by {
      protected_run_keeps_length(before, pacing, was.start, was.start + step)
      frame_looks_the_same(before, after, pacing, track, was.start + step)
    }
  }
}

proof fn frame_looks_the_same(
  before: Document,
  after: Document,
  pacing: Pacing,
  track: Place,
  frame: Int,
) {
  require is_retiming(before, after, pacing)
    and is_protected(before, frame)
    and 0 <= frame <= 65_535
  claim look_alike(seen(after, track, pacing.at(frame)), seen(before, track, frame))

  stays_inside(before, track.route)
  if follow(before, track.route) is some(was) and follow(after, track.route) is some(now) {
    timeline = before.timelines[was.position]
    end = was.start + timeline.frames
    prove is_event(before, end)
    if frame < was.start {} else { lands_after(before, pacing, frame, was.start) }

    if frame < end { lands_before(before, pacing, frame, end) }

    if timeline.tracks.get(track.index) is some(found) and was.start <= frame < end {
      moved = after.timelines[now.position].tracks[track.index]
      view = View { document: before, pacing, start: was.start }
      prove view.has_track(found, moved)
    }
  }
}

// A scene that's kept never goes, and one that's given to --drop always does. Any other goes only
// along with all those before it that aren't kept.
pub proof fn scenes_go_in_order(scenes: [Scene], keep: [Text], drop: [Text], dropped: List<Scene>) {
  require is_a_try(scenes, keep, drop, dropped)
  claim every scene in dropped { scenes.has(scene) and not keep.has(scene.name) }
  claim every scene in scenes {
    if drop.has(scene.name) { dropped.has(scene) }
  }

  spec spare = spare_scenes(scenes, keep, drop)
  claim every scene in dropped {
    drop.has(scene.name) or any at in 0..spare.size {
      spare[at] == scene and every earlier in 0..at { dropped.has(spare[earlier]) }
    }
  }
}

// Each frame of a cut-down comes from one outside the dropped scenes. Each of those gets a frame of
// its own, in order.
pub proof fn just_the_kept_frames_are_shown(dropped: [Scene], frames: Frame) {
  decreases frames
  claim every shown in 0..kept_before(dropped, frames) {
    any frame in 0..frames {
      not is_dropped(dropped, frame) and kept_before(dropped, frame) == shown
    }
  }

  claim every later in 0..=frames {
    every frame in 0..later {
      is_dropped(dropped, frame) or kept_before(dropped, frame) < kept_before(dropped, later)
    }
  }

  if frames > 0 { just_the_kept_frames_are_shown(dropped, frames - 1) }
}

// Smoothing never changes a protected frame, a move with an ease, or one that was already too fast
// for any property to be quiet.
pub proof fn smoothing_spares_what_catches_the_eye(
  trim: Trim,
  before: Document,
  was: Track,
  now: Track,
  frames: Frame,
  frame: Frame,
) {
  require trim.start >= 0 and are_rising(was.keyframes) and trim.new_frame(frames) < frames
  require trim.has_track(before, true, was, now, frames)
  require frame < frames and not is_dropped(trim.dropped, trim.start + frame)

  spec is_unchanged =
    are_close(value_at(now.keyframes, trim.new_frame(frame)), value_at(was.keyframes, frame))
  claim if is_protected(before, trim.start + frame) { is_unchanged }
  claim every at in 1..was.keyframes.size {
    (from, to) = (was.keyframes[at - 1], was.keyframes[at])
    is_fast =
      (to.value.units - from.value.units).abs() * before.fps > 10_000 * (to.frame - from.frame)
    if from.frame <= frame < to.frame and (is_fast or from.ease is not :linear) { is_unchanged }
  }

  prove is_unchanged or trim.may_smooth(before, was, frames, frame)
  prove every at in 1..was.keyframes.size {
    (from, to) = (was.keyframes[at - 1].frame, was.keyframes[at].frame)
    trim.new_frame(to) - trim.new_frame(from) <= to - from
  } by {
    cutting_adds_no_frames(trim, was.keyframes[at - 1].frame, was.keyframes[at].frame)
  }
}

proof fn cutting_adds_no_frames(trim: Trim, start: Frame, end: Frame) {
  require trim.start >= 0 and start <= end
  decreases end
  claim trim.new_frame(end) - trim.new_frame(start) <= end - start

  if start < end { cutting_adds_no_frames(trim, start, end - 1) }
}
