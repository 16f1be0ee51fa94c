// Applies a timing to every timeline, and copies a clip if its appearances come out differently.
part proofs/rewrite

import ./animation { Animation }
import ./curves { are_close, value_at, value_in_move, value_outside_moves }
import ./cutdown { CutDown, Showing }
import ./document { Caption, Document, Frame, Keyframe, Placement, Protection, Timeline, Track }
import ./document { Scene }
import ./pacing { lands_after, lands_before }
import ./player { are_rising, is_event, is_protected }
import ./player { Route, find_timeline, follow, is_well_formed }
import ./promises { View, is_retiming, keeps_scenes }
import ./splitting { is_split_from, split_moves, view_at, will_play }
import ./survey { main_appears_once }
import ./timing { Timing }

// One form of a timeline in the result, and the appearances that it plays, as they were before they
// were retimed.
pub data Version { timeline: Timeline, appearances: List<Showing> }

// Returns the versions of each of the input's timelines. The first of them keeps the timeline's
// name. A clip that only played in dropped scenes may have none.
pub fn versions_of(cut: CutDown, timing: Timing) -> List<List<Version>> {
  proved require timing.document == cut.remains.animation.document
  claim suit_their_appearances(result, timing) and start_with_main(result)

  input = cut.input.animation
  remains = cut.remains.animation.document.timelines
  is_needed_as_is = find_needed_as_is(input, cut.input.survey.appearances)
  proof main_appears_once(input.document, cut.input.survey.appearances)
  var versions = List.filled(input.document.timelines.size, List<Version>()), names = ClipNames()

  for turn, position in input.clips_first {
    invariant versions.size == input.document.timelines.size
    invariant suit_their_appearances(versions, timing)
    invariant are_names_in(versions, timing.document, names)
    invariant every later in turn..input.clips_first.size {
      versions[input.clips_first[later]].size == 0
    }

    invariant if any done in 0..turn { input.clips_first[done] == 0 } { start_with_main(versions) }

    original = input.document.timelines[position]
    showings = cut.showings[position]
    var forms = forms_of(original, remains, showings, is_needed_as_is[position], timing, names)
    if not forms.is_empty() { name_copies(edit forms, input) }
    proof more_versions_still_suit(versions, position, forms, timing, names)
    enter_names(edit names, remains, forms)
    versions[position] = forms
  }

  versions
}

// Returns the different forms that a timeline takes in these appearances of what remains of it.
fn forms_of(
  original: Timeline,
  remains: [Timeline],
  showings: [Showing],
  is_needed_as_is: Bool,
  timing: Timing,
  names: ClipNames,
) -> List<Version> {
  proved require remains == timing.document.timelines
  claim every version in result {
    every shown in version.appearances {
      showings.has(shown) and is_form_for(shown, version.timeline, timing, names)
    }
  }

  claim if showings.size > 0 and not is_needed_as_is {
    result.size > 0 and result[0].appearances.size > 0
  }

  // The original is entered first, so that if anything still uses it, it keeps its name.
  var by_form = Map<Timeline, List<Showing>>()
  by_form[original] = []
  for index, shown in showings {
    invariant every form, appearances in by_form {
      every each in appearances {
        showings.has(each) and is_form_for(each, form, timing, names)
      }
    }

    invariant index == 0 or any _, appearances in by_form { appearances.size > 0 }

    var form = retime_timeline(remains[shown.position], shown.start, timing, names)
    form.name = original.name
    by_form.get_or_insert(form, []).push(shown)
  }

  by_form.retain((_, appearances) => is_needed_as_is or not appearances.is_empty())
  by_form.map((timeline, appearances) => Version { timeline, appearances })
}

fn enter_names(edit names: ClipNames, remains: [Timeline], versions: [Version]) {
  claim every key, name in names {
    (old names).get(key) == name or any version in versions {
      version.timeline.name == name and any shown in version.appearances {
        remains.get(shown.position)?.name == key.0 and shown.start == key.1
      }
    }
  }

  for version in versions {
    for shown in version.appearances {
      names[(remains[shown.position].name, shown.start)] = version.timeline.name
    }
  }
}

// Each copy comes straight after the timeline that it was made from.
pub fn assemble(animation: Animation, versions: [List<Version>], timing: Timing) -> Document {
  claim result.fps == animation.document.fps
  claim keeps_scenes(animation.document, result, timing.pacing)
  claim if start_with_main(versions) { is_assembled(result, versions) }

  timelines = versions.flat_map(forms => forms.map(version => version.timeline))
  prove if versions.size > 0 { versions == [versions[0]] + versions[1..] }
  kept = animation.document.optional.filter(scene => scene.start < scene.end)
  optional = kept.map(scene => Scene {
    name: scene.name,
    start: timing.new_frame(scene.start),
    end: timing.new_frame(scene.end),
  })

  Document { fps: animation.document.fps, timelines, optional }
}

// The version to place, by a clip's old name and the old frame at which it appears.
type ClipNames = Map<(Text, Int), Text>

// A timeline that never appears is left as it is, and so it needs its clips as they were.
fn find_needed_as_is(animation: Animation, appearances: [List<Frame>]) -> List<Bool> {
  claim if appearances.size > 0 { result.get(0) == appearances[0].is_empty() }

  var is_needed = appearances.map(starts => starts.is_empty())
  for _, position in reverse animation.clips_first {
    if not is_needed[position] { continue }
    for placement in animation.document.timelines[position].clips {
      is_needed[animation.position_of(placement.clip)] = true
    }
  }

  is_needed
}

// Names the copies of logo as logo~2, logo~3 and so on, skipping any name that's taken.
fn name_copies(edit versions: [Version], animation: Animation) {
  claim every at, version in versions {
    was = (old versions)[at]
    version.appearances == was.appearances
      and version.timeline == Timeline { ..was.timeline, name: version.timeline.name }
  }

  var number = 2
  for edit version in versions[1..] {
    while animation.has_timeline("{version.timeline.name}~{number}") { number += 1 }
    version.timeline.name += "~{number}"
    number += 1
  }
}

// Returns the timeline as it has to be for its appearance at the old frame `start`.
fn retime_timeline(timeline: Timeline, start: Frame, timing: Timing, names: ClipNames) -> Timeline {
  proved require every track in timeline.tracks { are_rising(track.keyframes) }
  claim is_rewritten(timeline, result, start, timing, names)

  Timeline {
    name: timeline.name,
    frames: timing.distance(start, start + timeline.frames),
    tracks: timeline.tracks.map(track => retime_track(track, start, timing)),
    clips: timeline.clips.map(placement => Placement {
      layer: placement.layer,
      clip: names.get((placement.clip, start + placement.start))
        else panic("a clip is rewritten before the timelines that place it"),
      start: timing.distance(start, start + placement.start),
    }),
    texts: timeline.texts.map(text => Caption {
      ..text,
      start: timing.distance(start, start + text.start),
      end: timing.distance(start, start + text.end),
    }),
    protected: timeline.protected.map(passage => Protection {
      name: passage.name,
      start: timing.distance(start, start + passage.start),
      end: timing.distance(start, start + passage.end),
    }),
  }
}

fn retime_track(track: Track, start: Frame, timing: Timing) -> Track {
  proved require are_rising(track.keyframes)
  claim view_at(timing, start).has_track(track, result)

  split = split_moves(track.keyframes, start, timing)
  keyframes = split.map(key => Keyframe { ..key, frame: timing.distance(start, start + key.frame) })
  retimed = Track { layer: track.layer, property: track.property, keyframes }
  proof track_is_kept(view_at(timing, start), track, split, retimed)
  retimed
}
