// A document that has been checked, so that it can be played and retimed.
import graph
import ./document { Document, FrameCount, Scene, Timeline, Track }
import ./player { are_rising, find_timeline, has_sound_clips, has_sound_contents, is_well_formed }
import ./player { places }

pub data Invalid { message: Text }

pub type Animation {
  pub readonly document: Document,
  // Each timeline's position in the document, ordered so that a clip is before all that place it.
  pub readonly clips_first: List<Size>,
  positions: Map<Text, Size>,
}
  claim is_well_formed(@document)
  claim is_clips_first(@document, @clips_first)
  claim is_index_of(@document, @positions)

pub spec fn is_clips_first(document: Document, order: [Size]) -> Bool {
  (every position in 0..document.timelines.size { order.has(position) })
    and every later, position in order {
      position < document.timelines.size
        and not places(document, position, position)
        and every earlier in 0..later {
          order[earlier] != position and not places(document, order[earlier], position)
        }
    }
}

spec fn is_index_of(document: Document, positions: Map<Text, Size>) -> Bool {
  every name, position in positions { find_timeline(document, name) == position }
}

// Fails with the first mistake in the document.
pub fn Animation.new(take document: Document) -> Animation {
  claim if succeeds { result.document == old document }

  if document.timelines.is_empty() { fail Invalid { message: "there are no timelines" } }

  var positions = Map<Text, Size>()
  for position, timeline in document.timelines {
    invariant every done in 0..position {
      positions.get(document.timelines[done].name) == done
        and has_sound_contents(document.timelines[done])
    }

    if positions.has(timeline.name) { fail invalid(timeline, "another timeline has this name") }
    positions[timeline.name] = position
    check_contents(timeline)
  }

  var nestings = List<(Int, Int)>()
  for outer, timeline in document.timelines {
    invariant every done in 0..outer {
      every clip: Int {
        if places(document, done, clip) { nestings.has((done, clip)) }
      }
    }

    nestings.append(placed_clips(timeline, document, positions).map(clip => (outer, clip)))
  }

  check_scenes_are_inside(document.timelines[0], document.optional)
  clips_first = order_clips_first(document, nestings)
  Animation { document, clips_first, positions }
}

// Each of `nestings` is the positions of a timeline and of a clip that it places.
fn order_clips_first(document: Document, nestings: [(Int, Int)]) -> List<Size> {
  proved require every outer: Int {
    every clip: Int {
      if places(document, outer, clip) { nestings.has((outer, clip)) }
    }
  }

  claim if succeeds { is_clips_first(document, result) }

  count = document.timelines.size
  nesting = graph.Graph.from_edges(count, nestings) else panic("every clip is a timeline")
  nodes = nesting.reverse_toposort() catch cycle {
    fail invalid(document.timelines[cycle.nodes[0]], "it contains itself")
  }

  order = nodes.map(position => Size(position))
  proof pigeonhole(range_list(0, count), position => position, order.map(position => Int(position)))

  prove every at, outer in order {
    every clip in 0..count {
      if places(document, outer, clip) {
        any earlier in 0..at { order[earlier] == clip }
      }
    }
  }

  order
}

// The length of the advertisement.
pub fn Animation.frames(self) -> FrameCount { @document.timelines[0].frames }

pub fn Animation.has_timeline(self, name: Str) -> Bool { @positions.has(name) }

pub fn Animation.position_of(self, clip: Str) -> Size {
  claim find_timeline(@document, clip) == result

  @positions.get(clip) else panic("every placement names a timeline")
}

fn invalid(timeline: Timeline, problem: Str) -> Invalid {
  Invalid { message: "timeline \"{timeline.name}\": {problem}" }
}

pub fn invalid_scene(scene: Scene, problem: Str) -> Invalid {
  Invalid { message: "scene \"{scene.name}\" {problem}" }
}

// This is all that retiming needs of a scene. The scenes module checks the rest, for an input.
fn check_scenes_are_inside(main: Timeline, scenes: [Scene]) {
  for scene in scenes {
    if max(scene.start, scene.end) > main.frames {
      fail invalid_scene(scene, "runs past the end of \"{main.name}\", at frame {main.frames}")
    }
  }
}

fn check_contents(timeline: Timeline) {
  claim if succeeds { has_sound_contents(timeline) }

  var animated = Set<Text>()
  for track in timeline.tracks {
    label = "the {track.property.name} of \"{track.layer}\""
    if animated.has(label) { fail invalid(timeline, "{label} has two tracks") }
    check_track(timeline, label, track)
    animated.add(label)
  }

  for text in timeline.texts {
    check_span(timeline, "text \"{text.words}\"", text.start, text.end)
  }

  for passage in timeline.protected {
    check_span(timeline, "protected passage \"{passage.name}\"", passage.start, passage.end)
  }
}

fn check_track(timeline: Timeline, label: Str, track: Track) {
  claim if succeeds {
    are_rising(track.keyframes) and every key in track.keyframes { key.frame <= timeline.frames }
  }

  last = track.keyframes.last() else fail invalid(timeline, "{label} has no keyframes")
  for index in 1..track.keyframes.size {
    frame = track.keyframes[index].frame
    if frame <= track.keyframes[index - 1].frame {
      fail invalid(timeline, "{label} has a keyframe out of order, at frame {frame}")
    }
  }

  if last.frame > timeline.frames { fail invalid(timeline, "{label} runs past the end") }
}

fn check_span(timeline: Timeline, label: Str, start: Int, end: Int) {
  if end <= start {
    fail invalid(timeline, "{label} doesn't end after it starts")
  }

  if end > timeline.frames { fail invalid(timeline, "{label} runs past the end") }
}

// Checks a timeline's placements, and returns the position of each one's clip.
fn placed_clips(timeline: Timeline, document: Document, positions: Map<Text, Size>) -> List<Int> {
  proved require is_index_of(document, positions)
  claim if succeeds {
    has_sound_clips(document, timeline) and result.size == timeline.clips.size
  }

  claim if succeeds {
    every at, placement in timeline.clips { find_timeline(document, placement.clip) == result[at] }
  }

  var clips = List<Int>()
  for placement in timeline.clips {
    label = "clip \"{placement.clip}\""
    position = positions.get(placement.clip) else fail invalid(timeline, "{label} doesn't exist")
    if position == 0 { fail invalid(timeline, "{label} is the main timeline") }
    end = placement.start + document.timelines[position].frames
    check_span(timeline, label, placement.start, end)
    clips.push(position)
  }

  clips
}
