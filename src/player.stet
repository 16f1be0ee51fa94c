// How a document plays, as FORMAT.md says. These are the terms that the claims are written in. They
// are never run, and they call nothing of the program's.
import ./document { Document, Keyframe, Timeline }

// Whether a document's parts fit together.
pub spec fn is_well_formed(document: Document) -> Bool {
  has_scenes_inside(document) and every position, timeline in document.timelines {
    find_timeline(document, timeline.name) == position
      and has_sound_contents(timeline)
      and has_sound_clips(document, timeline)
  }
}

spec fn has_scenes_inside(document: Document) -> Bool {
  document.timelines.size > 0 and every scene in document.optional {
    max(scene.start, scene.end) <= document.timelines[0].frames
  }
}

pub spec fn has_sound_contents(timeline: Timeline) -> Bool {
  (every track in timeline.tracks {
    are_rising(track.keyframes) and every key in track.keyframes { key.frame <= timeline.frames }
  })
    and (every text in timeline.texts { text.start < text.end <= timeline.frames })
    and every span in timeline.protected { span.start < span.end <= timeline.frames }
}

pub spec fn has_sound_clips(document: Document, timeline: Timeline) -> Bool {
  every placement in timeline.clips {
    find_timeline(document, placement.clip) is some(clip)
      and clip > 0
      and placement.start + document.timelines[clip].frames <= timeline.frames
  }
}

pub spec fn are_rising(keys: [Keyframe]) -> Bool {
  keys.size > 0 and every later in 0..keys.size {
    every earlier in 0..later { keys[earlier].frame < keys[later].frame }
  }
}

pub spec fn find_timeline(document: Document, name: Str) -> Int? {
  document.timelines.find_where(timeline => timeline.name == name)
}

// Whether the timeline at `outer` places the one at `clip`.
pub spec fn places(document: Document, outer: Int, clip: Int) -> Bool {
  document.timelines.get(outer) is some(timeline)
    and any placement in timeline.clips { find_timeline(document, placement.clip) == clip }
}

// The way from the main timeline to one appearance of a clip, by its position in each list of
// clips.
pub spec type Route = main | into(outer: Route, placement: Int)

// A timeline, by its position, and the frame of the main timeline at which it starts.
pub spec data Appearance { position: Int, start: Int }

// Where a route leads, if it leads anywhere.
pub spec fn follow(document: Document, route: Route) -> Appearance? {
  claim if result is some(shown) { 0 <= shown.position < document.timelines.size }

  :into(outer, index) = route else {
    return if document.timelines.is_empty() { none } else { Appearance { position: 0, start: 0 } }
  }

  around = try follow(document, outer)
  placement = try document.timelines[around.position].clips.get(index)
  position = try find_timeline(document, placement.clip)
  Appearance { position, start: around.start + placement.start }
}

pub spec fn appears(document: Document, position: Int, start: Int) -> Bool {
  any route: Route { follow(document, route) == Appearance { position, start } }
}

pub proof fn main_appears(document: Document) {
  require document.timelines.size > 0
  claim appears(document, 0, 0)

  prove follow(document, :main) == Appearance { position: 0, start: 0 }
}

pub proof fn clip_appears(document: Document, outer: Int, start: Int, index: Int) {
  require appears(document, outer, start) and 0 <= outer < document.timelines.size
  require 0 <= index < document.timelines[outer].clips.size

  spec placement = document.timelines[outer].clips[index]
  claim if find_timeline(document, placement.clip) is some(clip) {
    appears(document, clip, start + placement.start)
  }

  if find_timeline(document, placement.clip) is some(clip) {
    prove every route: Route {
      if follow(document, route) == (Appearance { position: outer, start }) {
        follow(document, :into(route, index))
          == Appearance { position: clip, start: start + placement.start }
      }
    }
  }
}

// Whether a timeline, a text, a protected span or a scene starts or ends at this frame of the main
// timeline, or a keyframe is there.
pub spec fn is_event(document: Document, frame: Int) -> Bool {
  opaque
  is_scene_edge(document, frame) or any route: Route {
    follow(document, route) is some(shown)
      and has_event(document.timelines[shown.position], frame - shown.start)
  }
}

pub spec fn is_scene_edge(document: Document, frame: Int) -> Bool {
  any scene in document.optional { scene.start == frame or scene.end == frame }
}

pub spec fn has_event(timeline: Timeline, frame: Int) -> Bool {
  frame == 0
    or frame == timeline.frames
    or (any track in timeline.tracks {
      any key in track.keyframes { key.frame == frame }
    })
    or (any text in timeline.texts { text.start == frame or text.end == frame })
    or any span in timeline.protected { span.start == frame or span.end == frame }
}

// Whether this frame of the main timeline is in a protected span, at any depth.
pub spec fn is_protected(document: Document, frame: Int) -> Bool {
  opaque
  any route: Route {
    follow(document, route) is some(shown)
      and any span in document.timelines[shown.position].protected {
        span.start <= frame - shown.start < span.end
      }
  }
}

pub proof fn is_event_where_it_appears(document: Document, position: Int, start: Int, frame: Int) {
  require appears(document, position, start) and 0 <= position < document.timelines.size
  claim if has_event(document.timelines[position], frame) { is_event(document, start + frame) }
}

pub proof fn protection_changes_at_events(document: Document, frame: Int) {
  require not is_event(document, frame)
  claim is_protected(document, frame) == is_protected(document, frame - 1)
}

pub proof fn stays_inside(document: Document, route: Route) {
  require is_well_formed(document)
  claim if follow(document, route) is some(shown) {
    0 <= shown.start
      and shown.start + document.timelines[shown.position].frames <= document.timelines[0].frames
  }

  if route is :into(outer, _) { stays_inside(document, outer) }
}

pub proof fn events_are_inside(document: Document, frame: Int) {
  require is_well_formed(document)
  claim if is_event(document, frame) { 0 <= frame <= document.timelines[0].frames }
  claim if is_protected(document, frame) { 0 <= frame < document.timelines[0].frames }
  claim is_event(document, 0) and is_event(document, document.timelines[0].frames)

  prove every route: Route {
    if follow(document, route) is some(shown) {
      0 <= shown.start
        and shown.start + document.timelines[shown.position].frames <= document.timelines[0].frames
    }
  } by {
    stays_inside(document, route)
  }

  main_appears(document)
}

// Whether protection starts or stops at this frame.
pub spec fn is_protected_edge(document: Document, frame: Int) -> Bool {
  is_protected(document, frame) != is_protected(document, frame - 1)
}
