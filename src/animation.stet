// A document that has been checked, so that it can be played and retimed.
import graph
import ./document { Document, FrameCount, Timeline, Track }

pub data Invalid { message: Text }

pub type Animation {
  pub readonly document: Document,
  // Each timeline's position in the document, ordered so that a clip is before all that place it.
  pub readonly clips_first: List<Size>,
  positions: Map<Text, Size>,
}

// Fails with the first mistake in the document.
pub fn Animation.new(take document: Document) -> Animation {
  claim if succeeds { result.document == old document }

  if document.timelines.is_empty() { fail Invalid { message: "there are no timelines" } }

  var positions = Map<Text, Size>()
  for position, timeline in document.timelines {
    if positions.has(timeline.name) { fail invalid(timeline, "another timeline has this name") }
    positions[timeline.name] = position
    check_contents(timeline)
  }

  clips = document.timelines.map(timeline => placed_clips(timeline, document.timelines, positions))
  order = graph.Graph.of_lists(clips).reverse_toposort() catch cycle {
    fail invalid(document.timelines[cycle.nodes[0]], "it contains itself")
  }

  Animation { document, clips_first: order.map(position => Size(position)), positions }
}

// The length of the advertisement.
pub fn Animation.frames(self) -> FrameCount { @document.timelines[0].frames }

pub fn Animation.has_timeline(self, name: Str) -> Bool { @positions.has(name) }

pub fn Animation.position_of(self, clip: Str) -> Size {
  @positions.get(clip) else panic("every placement names a timeline")
}

fn invalid(timeline: Timeline, problem: Str) -> Invalid {
  Invalid { message: "timeline \"{timeline.name}\": {problem}" }
}

fn check_contents(timeline: Timeline) {
  var animated = Set<Text>()
  for track in timeline.tracks {
    label = "the {track.property.name} of \"{track.layer}\""
    if animated.has(label) { fail invalid(timeline, "{label} has two tracks") }
    check_track(timeline, label, track)
    animated.add(label)
  }

  for text in timeline.texts {
    check_span(timeline, "text \"{text.words}\"", text.start, text.end)
  }

  for passage in timeline.protected {
    check_span(timeline, "protected passage \"{passage.name}\"", passage.start, passage.end)
  }
}

fn check_track(timeline: Timeline, label: Str, track: Track) {
  last = track.keyframes.last() else fail invalid(timeline, "{label} has no keyframes")
  for index in 1..track.keyframes.size {
    frame = track.keyframes[index].frame
    if frame <= track.keyframes[index - 1].frame {
      fail invalid(timeline, "{label} has a keyframe out of order, at frame {frame}")
    }
  }

  if last.frame > timeline.frames { fail invalid(timeline, "{label} runs past the end") }
}

fn check_span(timeline: Timeline, label: Str, start: Int, end: Int) {
  if end <= start {
    fail invalid(timeline, "{label} doesn't end after it starts")
  }

  if end > timeline.frames { fail invalid(timeline, "{label} runs past the end") }
}

// Checks a timeline's placements, and returns the position of each one's clip.
fn placed_clips(
  timeline: Timeline,
  timelines: [Timeline],
  positions: Map<Text, Size>,
) -> List<Int> {
  var clips = List<Int>()
  for placement in timeline.clips {
    label = "clip \"{placement.clip}\""
    position = positions.get(placement.clip) else fail invalid(timeline, "{label} doesn't exist")
    if position == 0 { fail invalid(timeline, "{label} is the main timeline") }
    check_span(timeline, label, placement.start, placement.start + timelines[position].frames)
    clips.push(position)
  }

  clips
}
