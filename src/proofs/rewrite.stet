// The lemmas and terms that only the proofs in rewrite.stet use.
part of rewrite

spec fn view_at(timing: Timing, start: Int) -> View {
  View { document: timing.document, pacing: timing.pacing, start }
}

// ## One track

// Whether the move from `key` to `next` will show what `keys` did at each protected frame, once the
// two are at their new frames.
spec fn will_play(
  view: View,
  key: Keyframe,
  next_frame: Int,
  next_value: Value,
  keys: [Keyframe],
) -> Bool {
  opaque
  length = view.new_frame(next_frame) - view.new_frame(key.frame)
  every frame in key.frame..next_frame {
    if length > 0 and is_protected(view.document, view.start + frame) {
      done = view.new_frame(frame) - view.new_frame(key.frame)
      are_close(eased(key.value, key.ease, next_value, done, length), value_at(keys, frame))
    }
  }
}

// Whether these keyframes, and then `end`, are in order and will play as `keys` did.
spec fn are_pieces(view: View, pieces: [Keyframe], end: Keyframe, keys: [Keyframe]) -> Bool {
  every index, key in pieces {
    next = pieces.get(index + 1) else end
    key.frame < next.frame and will_play(view, key, next.frame, next.value, keys)
  }
}

spec fn stands_for(view: View, piece: Keyframe, keys: [Keyframe], index: Int) -> Bool {
  keys.get(index) is some(key)
    and piece.frame == key.frame
    and piece.value == key.value
    and (piece.ease == key.ease or view.is_partly_protected(keys, index))
}

// Whether `split` is `keys`, with the extra keyframes that it needs, but still at the old frames.
spec fn is_split_from(view: View, split: [Keyframe], keys: [Keyframe]) -> Bool {
  split.size > 0
    and keys.size > 0
    and stands_for(view, split[0], keys, 0)
    and split[split.size - 1] == keys[keys.size - 1]
    and are_pieces(view, split[..split.size - 1], split[split.size - 1], keys)
    and (every index in 0..keys.size {
      any piece in split { stands_for(view, piece, keys, index) }
    })
    and every piece in split { view.may_have_keyframe(keys, piece.frame) }
}

spec fn is_moved_from(view: View, moved: [Keyframe], split: [Keyframe]) -> Bool {
  moved.size == split.size and every index, key in split {
    is_event(view.document, view.start + key.frame)
      and moved[index].frame == view.new_frame(key.frame)
      and moved[index].value == key.value
      and moved[index].ease == key.ease
  }
}

proof fn still_move_will_play(view: View, keys: [Keyframe], index: Int) {
  require are_rising(keys) and 0 <= index < keys.size - 1

  spec from = keys[index]
  spec to = keys[index + 1]

  require stays_put(from.value, from.ease, to.value)

  claim will_play(view, from, to.frame, to.value, keys)

  length = view.new_frame(to.frame) - view.new_frame(from.frame)
  prove every frame in from.frame..to.frame {
    if length > 0 {
      done = view.new_frame(frame) - view.new_frame(from.frame)
      are_close(eased(from.value, from.ease, to.value, done, length), value_at(keys, frame))
    }
  } by {
    done = view.new_frame(frame) - view.new_frame(from.frame)
    still_values_are_close(
      from.value,
      from.ease,
      to.value,
      done,
      length,
      frame - from.frame,
      to.frame - from.frame,
    )
  }
}

proof fn spared_piece_will_play(
  view: View,
  keys: [Keyframe],
  index: Int,
  key: Keyframe,
  next: Keyframe,
) {
  require are_rising(keys) and 0 <= index < keys.size - 1
  require keys[index].frame <= key.frame and next.frame <= keys[index + 1].frame
  require every frame in key.frame..next.frame {
    are_close(value_between(key, next, frame), value_between(keys[index], keys[index + 1], frame))
  }

  require view.pacing.spares(view.document, view.start + key.frame, view.start + next.frame)
  claim will_play(view, key, next.frame, next.value, keys)
}

proof fn spared_move_will_play(view: View, keys: [Keyframe], index: Int) {
  require are_rising(keys) and 0 <= index < keys.size - 1

  spec from = keys[index]
  spec to = keys[index + 1]

  require view.pacing.spares(view.document, view.start + from.frame, view.start + to.frame)

  claim will_play(view, from, to.frame, to.value, keys)

  prove every frame in from.frame..to.frame {
    are_close(value_between(from, to, frame), value_between(from, to, frame))
  } by {
    is_close_to_itself(from.value, from.ease, to.value, frame - from.frame, to.frame - from.frame)
  }
}

proof fn pieces_rise(view: View, split: [Keyframe], keys: [Keyframe]) {
  require is_split_from(view, split, keys)
  claim are_rising(split)
}

proof fn protected_value_is_kept(
  view: View,
  keys: [Keyframe],
  split: [Keyframe],
  moved: [Keyframe],
  frame: Frame,
) {
  require view.pacing.keeps_rules(view.document) and 0 <= view.start <= 65_535
  require are_rising(keys) and are_rising(split) and are_rising(moved)
  require is_split_from(view, split, keys) and is_moved_from(view, moved, split)
  require is_protected(view.document, view.start + frame)
  claim are_close(value_at(moved, view.new_frame(frame)), value_at(keys, frame))

  next = split.find_where(key => key.frame > frame) else split.size
  if next < split.size {
    lands_before(view.document, view.pacing, view.start + frame, view.start + split[next].frame)
  }

  if next > 0 {
    lands_after(view.document, view.pacing, view.start + frame, view.start + split[next - 1].frame)
  }

  if 0 < next < split.size {
    value_in_move(moved, next - 1, view.new_frame(frame))
    prove will_play(view, split[next - 1], split[next].frame, split[next].value, keys)
  } else {
    value_outside_moves(keys, frame)
    value_outside_moves(moved, view.new_frame(frame))
  }
}

proof fn track_is_kept(view: View, was: Track, split: [Keyframe], now: Track) {
  require view.pacing.keeps_rules(view.document) and 0 <= view.start <= 65_535
  require are_rising(was.keyframes) and now.layer == was.layer and now.property == was.property
  require is_split_from(view, split, was.keyframes) and is_moved_from(view, now.keyframes, split)
  claim view.has_track(was, now)

  pieces_rise(view, split, was.keyframes)
  prove are_rising(now.keyframes)
  prove every frame: Frame {
    if is_protected(view.document, view.start + frame) {
      are_close(value_at(now.keyframes, view.new_frame(frame)), value_at(was.keyframes, frame))
    }
  } by {
    protected_value_is_kept(view, was.keyframes, split, now.keyframes, frame)
  }
}

// ## The whole document

// Whether `now` is `was` for its appearance at `start`, placing the clips that `names` gives.
spec fn is_rewritten(
  was: Timeline,
  now: Timeline,
  start: Frame,
  timing: Timing,
  names: ClipNames,
) -> Bool {
  view_at(timing, start).has_timeline(was, now) and every index, placement in was.clips {
    names.get((placement.clip, start + placement.start)) == now.clips[index].clip
  }
}

spec fn is_form_for(shown: Showing, now: Timeline, timing: Timing, names: ClipNames) -> Bool {
  timing.document.timelines.get(shown.position) is some(was)
    and is_rewritten(was, now, shown.start, timing, names)
}

spec fn has_version(versions: [List<Version>], position: Int, start: Int, name: Str) -> Bool {
  any forms in versions {
    any version in forms {
      version.timeline.name == name
        and any shown in version.appearances { shown.position == position and shown.start == start }
    }
  }
}

spec fn are_names_in(versions: [List<Version>], document: Document, names: ClipNames) -> Bool {
  every key, name in names {
    find_timeline(document, key.0) is some(position)
      and has_version(versions, position, key.1, name)
  }
}

spec fn is_version_of(
  was: Timeline,
  now: Timeline,
  start: Int,
  timing: Timing,
  versions: [List<Version>],
) -> Bool {
  view_at(timing, start).has_timeline(was, now) and every index, placement in was.clips {
    find_timeline(timing.document, placement.clip) is some(clip)
      and has_version(versions, clip, start + placement.start, now.clips[index].clip)
  }
}

// Whether each version suits each of its appearances, and places versions that suit theirs.
pub spec fn suit_their_appearances(versions: [List<Version>], timing: Timing) -> Bool {
  every forms in versions {
    every version in forms {
      every shown in version.appearances {
        timing.document.timelines.get(shown.position) is some(was)
          and is_version_of(was, version.timeline, shown.start, timing, versions)
      }
    }
  }
}

pub spec fn start_with_main(versions: [List<Version>]) -> Bool {
  versions.size > 0
    and versions[0].size > 0
    and versions[0][0].appearances.has(Showing { position: 0, start: 0 })
}

pub spec fn is_assembled(document: Document, versions: [List<Version>]) -> Bool {
  document.timelines.size > 0
    and start_with_main(versions)
    and document.timelines[0] == versions[0][0].timeline
    and every forms in versions {
      every version in forms { document.timelines.has(version.timeline) }
    }
}

pub proof fn main_appears_once(document: Document, appearances: [List<Frame>]) {
  require is_well_formed(document) and are_appearances_in(document, appearances)
  claim appearances[0].size > 0 and every start in appearances[0] { start == 0 }

  prove follow(document, :main) == Appearance { position: 0, start: 0 }
}

proof fn more_versions_still_suit(
  versions: [List<Version>],
  position: Int,
  forms: List<Version>,
  timing: Timing,
  names: ClipNames,
) {
  require 0 <= position < versions.size and versions[position].size == 0
  require suit_their_appearances(versions, timing)
    and are_names_in(versions, timing.document, names)
  require every version in forms {
    every shown in version.appearances { is_form_for(shown, version.timeline, timing, names) }
  }

  spec more = versions.with_item_at(position, forms)
  claim suit_their_appearances(more, timing) and are_names_in(more, timing.document, names)

  prove every clip: Int {
    every start: Int {
      every name: Text {
        if has_version(versions, clip, start, name) { has_version(more, clip, start, name) }
      }
    }
  }
}

// Whether a route leads to a version that suits the appearance that it led to before.
spec fn leads_to_its_version(
  route: Route,
  after: Document,
  versions: [List<Version>],
  timing: Timing,
) -> Bool {
  was = follow(timing.document, route) else return follow(after, route) is none
  follow(after, route) is some(now)
    and now.start == timing.pacing.at(was.start)
    and is_version_of(
      timing.document.timelines[was.position],
      after.timelines[now.position],
      was.start,
      timing,
      versions,
    )
}

proof fn each_route_leads_to_its_version(
  route: Route,
  after: Document,
  versions: [List<Version>],
  timing: Timing,
) {
  require suit_their_appearances(versions, timing)
    and is_assembled(after, versions)
    and is_well_formed(after)
  claim leads_to_its_version(route, after, versions, timing)

  if route is :into(outer, _) {
    each_route_leads_to_its_version(outer, after, versions, timing)
  }
}

// Clips are placed by name, so this needs the new document's names to be distinct.
pub proof fn versions_make_a_retiming(after: Document, versions: [List<Version>], timing: Timing) {
  require suit_their_appearances(versions, timing)
    and is_assembled(after, versions)
    and is_well_formed(after)
  require after.fps == timing.document.fps and keeps_scenes(timing.document, after, timing.pacing)
  claim is_retiming(timing.document, after, timing.pacing)

  prove every route: Route { leads_to_its_version(route, after, versions, timing) } by {
    each_route_leads_to_its_version(route, after, versions, timing)
  }
}
