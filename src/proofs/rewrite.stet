// The lemmas and terms that only the proofs in rewrite.stet use.
part of rewrite

// ## One track

spec fn is_moved_from(view: View, moved: [Keyframe], split: [Keyframe]) -> Bool {
  moved.size == split.size and every index, key in split {
    is_event(view.document, view.start + key.frame)
      and moved[index].frame == view.new_frame(key.frame)
      and moved[index].value == key.value
      and moved[index].ease == key.ease
  }
}

proof fn pieces_rise(view: View, split: [Keyframe], keys: [Keyframe]) {
  require is_split_from(view, split, keys)
  claim are_rising(split)
}

proof fn protected_value_is_kept(
  view: View,
  keys: [Keyframe],
  split: [Keyframe],
  moved: [Keyframe],
  frame: Frame,
) {
  require view.pacing.keeps_rules(view.document) and 0 <= view.start <= 65_535
  require are_rising(keys) and are_rising(split) and are_rising(moved)
  require is_split_from(view, split, keys) and is_moved_from(view, moved, split)
  require is_protected(view.document, view.start + frame)
  claim are_close(value_at(moved, view.new_frame(frame)), value_at(keys, frame))

  next = split.find_where(key => key.frame > frame) else split.size
  if next < split.size {
    lands_before(view.document, view.pacing, view.start + frame, view.start + split[next].frame)
  }

  if next > 0 {
    lands_after(view.document, view.pacing, view.start + frame, view.start + split[next - 1].frame)
  }

  if 0 < next < split.size {
    value_in_move(moved, next - 1, view.new_frame(frame))
    prove will_play(view, split[next - 1], split[next].frame, split[next].value, keys)
  } else {
    value_outside_moves(keys, frame)
    value_outside_moves(moved, view.new_frame(frame))
  }
}

proof fn track_is_kept(view: View, was: Track, split: [Keyframe], now: Track) {
  require view.pacing.keeps_rules(view.document) and 0 <= view.start <= 65_535
  require are_rising(was.keyframes) and now.layer == was.layer and now.property == was.property
  require is_split_from(view, split, was.keyframes) and is_moved_from(view, now.keyframes, split)
  claim view.has_track(was, now)

  pieces_rise(view, split, was.keyframes)
  prove are_rising(now.keyframes)
  prove every frame: Frame {
    if is_protected(view.document, view.start + frame) {
      are_close(value_at(now.keyframes, view.new_frame(frame)), value_at(was.keyframes, frame))
    }
  } by {
    protected_value_is_kept(view, was.keyframes, split, now.keyframes, frame)
  }
}

// ## The whole document

// Whether `now` is `was` for its appearance at `start`, placing the clips that `names` gives.
spec fn is_rewritten(
  was: Timeline,
  now: Timeline,
  start: Frame,
  timing: Timing,
  names: ClipNames,
) -> Bool {
  view_at(timing, start).has_timeline(was, now) and every index, placement in was.clips {
    names.get((placement.clip, start + placement.start)) == now.clips[index].clip
  }
}

spec fn is_form_for(shown: Showing, now: Timeline, timing: Timing, names: ClipNames) -> Bool {
  timing.document.timelines.get(shown.position) is some(was)
    and is_rewritten(was, now, shown.start, timing, names)
}

spec fn has_version(versions: [List<Version>], position: Int, start: Int, name: Str) -> Bool {
  any forms in versions {
    any version in forms {
      version.timeline.name == name
        and any shown in version.appearances { shown.position == position and shown.start == start }
    }
  }
}

spec fn are_names_in(versions: [List<Version>], document: Document, names: ClipNames) -> Bool {
  every key, name in names {
    find_timeline(document, key.0) is some(position)
      and has_version(versions, position, key.1, name)
  }
}

spec fn is_version_of(
  was: Timeline,
  now: Timeline,
  start: Int,
  timing: Timing,
  versions: [List<Version>],
) -> Bool {
  view_at(timing, start).has_timeline(was, now) and every index, placement in was.clips {
    find_timeline(timing.document, placement.clip) is some(clip)
      and has_version(versions, clip, start + placement.start, now.clips[index].clip)
  }
}

// Whether each version suits each of its appearances, and places versions that suit theirs.
pub spec fn suit_their_appearances(versions: [List<Version>], timing: Timing) -> Bool {
  every forms in versions {
    every version in forms {
      every shown in version.appearances {
        timing.document.timelines.get(shown.position) is some(was)
          and is_version_of(was, version.timeline, shown.start, timing, versions)
      }
    }
  }
}

pub spec fn start_with_main(versions: [List<Version>]) -> Bool {
  versions.size > 0
    and versions[0].size > 0
    and versions[0][0].appearances.has(Showing { position: 0, start: 0 })
}

pub spec fn is_assembled(document: Document, versions: [List<Version>]) -> Bool {
  document.timelines.size > 0
    and start_with_main(versions)
    and document.timelines[0] == versions[0][0].timeline
    and every forms in versions {
      every version in forms { document.timelines.has(version.timeline) }
    }
}

proof fn more_versions_still_suit(
  versions: [List<Version>],
  position: Int,
  forms: List<Version>,
  timing: Timing,
  names: ClipNames,
) {
  require 0 <= position < versions.size and versions[position].size == 0
  require suit_their_appearances(versions, timing)
    and are_names_in(versions, timing.document, names)
  require every version in forms {
    every shown in version.appearances { is_form_for(shown, version.timeline, timing, names) }
  }

  spec more = versions.with_item_at(position, forms)
  claim suit_their_appearances(more, timing) and are_names_in(more, timing.document, names)

  prove every clip: Int {
    every start: Int {
      every name: Text {
        if has_version(versions, clip, start, name) { has_version(more, clip, start, name) }
      }
    }
  }
}

// Whether a route leads to a version that suits the appearance that it led to before.
spec fn leads_to_its_version(
  route: Route,
  after: Document,
  versions: [List<Version>],
  timing: Timing,
) -> Bool {
  was = follow(timing.document, route) else return follow(after, route) is none
  follow(after, route) is some(now)
    and now.start == timing.pacing.at(was.start)
    and is_version_of(
      timing.document.timelines[was.position],
      after.timelines[now.position],
      was.start,
      timing,
      versions,
    )
}

proof fn each_route_leads_to_its_version(
  route: Route,
  after: Document,
  versions: [List<Version>],
  timing: Timing,
) {
  require suit_their_appearances(versions, timing)
    and is_assembled(after, versions)
    and is_well_formed(after)
  claim leads_to_its_version(route, after, versions, timing)

  if route is :into(outer, _) {
    each_route_leads_to_its_version(outer, after, versions, timing)
  }
}

// Clips are placed by name, so this needs the new document's names to be distinct.
pub proof fn versions_make_a_retiming(after: Document, versions: [List<Version>], timing: Timing) {
  require suit_their_appearances(versions, timing)
    and is_assembled(after, versions)
    and is_well_formed(after)
  require after.fps == timing.document.fps and keeps_scenes(timing.document, after, timing.pacing)
  claim is_retiming(timing.document, after, timing.pacing)

  prove every route: Route { leads_to_its_version(route, after, versions, timing) } by {
    each_route_leads_to_its_version(route, after, versions, timing)
  }
}
