// Makes what's left of an animation, once some scenes are dropped, into an animation of its own.
import ./animation { Animation }
import ./cuts { Cuts, Excerpt }
import ./document { Caption, Document, Frame, Placement, Protection, Scene, Timeline, Track }
import ./rewrite { protect_moves }
import ./survey { Mark, Passage, Survey }
import ./timing { Timing }

// An animation with its survey.
pub type Reel { pub readonly animation: Animation, pub readonly survey: Survey }
  claim @survey.describes(@animation.document)

fn Reel.new(take animation: Animation) -> Reel {
  survey = Survey.of(animation)
  Reel { animation, survey }
}

// One appearance of a timeline: its position in its document, and the frame at which it starts.
pub data Showing { position: Size, start: Frame }

pub type CutDown {
  pub readonly input: Frozen<Reel>,
  pub readonly dropped: List<Scene>,
  pub readonly cuts: Cuts,
  // A dropped scene is still listed here, with no frames, which makes its cut an event.
  pub readonly remains: Frozen<Reel>,
  // For each of the input's timelines, where its appearances are in what remains, in order.
  pub readonly showings: List<List<Showing>>,
}
  claim starts_with_main(@showings)

spec fn starts_with_main(showings: [List<Showing>]) -> Bool {
  showings.size > 0
    and showings[0].size > 0
    and every shown in showings[0] { shown == Showing { position: 0, start: 0 } }
}

// The animation with nothing dropped.
pub fn CutDown.whole(take animation: Animation) -> CutDown { uncut(Frozen.of(Reel(animation))) }

fn uncut(input: Frozen<Reel>) -> CutDown {
  appearances = input.survey.appearances
  showings = List.filled_by(appearances.size, position => {
    appearances[position].map(start => Showing { position, start })
  })

  CutDown { input, dropped: [], cuts: Cuts(input.animation.frames(), []), remains: input, showings }
}

// The same input with just these scenes dropped. They have to leave a frame. If the timing of what
// remains is known, the tracks that are cut get their keyframes at protected edges too.
pub fn CutDown.without(self, take dropped: List<Scene>, timing: Timing? = none) -> CutDown {
  if dropped.is_empty() { return uncut(@input) }

  cuts = Cuts(@input.animation.frames(), dropped)
  sources = Sources(@input.value, cuts)
  animation = Animation(cut_document(@input.animation, cuts, sources, timing)) catch _ {
    panic("what remains is well formed")
  }

  remains = Frozen.of(Reel(animation))
  CutDown { input: @input, dropped, cuts, remains, showings: sources.showings }
}

// Where a passage of what remains was in the input. None runs across a cut.
pub fn CutDown.in_input(self, passage: Passage) -> Passage {
  Passage { ..passage, start: @cuts.old_frame(passage.start) }
}

// Those of the input's texts or protected spans that have a frame left.
pub fn CutDown.surviving(self, marks: [Mark]) -> List<Mark> {
  marks.filter(mark => @cuts.frames_left(mark.start, mark.end) > 0)
}

// Each of the texts that remain, in turn, as it was in the input. Two that are left with the same
// span and minimum may be swapped, since whatever a refusal says of one is true of the other.
pub fn CutDown.texts_in_input(self) -> List<Mark> {
  texts = @remains.survey.texts
  if @dropped.is_empty() { return texts }

  order = List
    .filled_by(texts.size, at => at)
    .sorted_by(at => (texts[at].start, texts[at].end, texts[at].minimum))
  originals = @surviving(@input.survey.texts)
    .sorted_by(text => (@cuts.new_frame(text.start), @cuts.new_frame(text.end), text.minimum))

  var found = copy texts
  for rank, at in order { found[at] = originals[rank] }
  found
}

// Which timelines remain. The appearances of a clip that are left whole share one, and each that
// loses frames has its own.
type Sources {
  origins: List<Showing>,         // for each of them, an appearance in the input that it's cut from
  positions: Map<Showing, Size>,  // for each appearance in the input, the one that plays it
  showings: List<List<Showing>>,
}

fn Sources.new(input: Reel, cuts: Cuts) -> Sources {
  var origins = List<Showing>(), positions = Map<Showing, Size>(), showings = List<List<Showing>>()
  for position, timeline in input.animation.document.timelines {
    var whole: Size? = none, left = List<Showing>()
    for start in input.survey.appearances[position] {
      frames = cuts.frames_left(start, start + timeline.frames)
      if frames == 0 { continue }

      is_whole = frames == timeline.frames
      new_position = if is_whole { whole else origins.size } else { origins.size }
      if is_whole { whole = new_position }
      if new_position == origins.size { origins.push(Showing { position, start }) }
      positions[Showing { position, start }] = new_position
      left.push(Showing { position: new_position, start: cuts.new_frame(start) })
    }

    showings.push(left)
  }

  Sources { origins, positions, showings }
}

// Each timeline is named by its position. They get their real names when they're rewritten, since
// only then is it known which are alike.
fn cut_document(input: Animation, cuts: Cuts, sources: Sources, timing: Timing?) -> Document {
  Document {
    fps: input.document.fps,
    timelines: List.filled_by(
      sources.origins.size,
      at => cut_timeline(input, cuts, sources, at, timing),
    ),
    optional: input.document.optional.map(scene => Scene {
      name: scene.name,
      start: cuts.new_frame(scene.start),
      end: cuts.new_frame(scene.end),
    }),
  }
}

fn cut_timeline(
  input: Animation,
  cuts: Cuts,
  sources: Sources,
  position: Size,
  timing: Timing?,
) -> Timeline {
  origin = sources.origins[position]
  timeline = input.document.timelines[origin.position]
  excerpt = cuts.excerpt(origin.start, timeline.frames)
  tracks = if excerpt.frames() == timeline.frames {
    timeline.tracks
  } else {
    timeline.tracks.map(track => cut_track(track, excerpt, cuts.new_frame(origin.start), timing))
  }

  clips = timeline.clips.filter_map(placement => {
    shown = Showing {
      position: input.position_of(placement.clip),
      start: origin.start + placement.start,
    }

    clip = try sources.positions.get(shown)
    some(Placement {
      layer: placement.layer,
      clip: "{clip}",
      start: excerpt.new_frame(placement.start),
    })
  })

  texts = timeline.texts.map(text => Caption {
    ..text,
    start: excerpt.new_frame(text.start),
    end: excerpt.new_frame(text.end),
  })

  protected = timeline.protected.map(span => Protection {
    name: span.name,
    start: excerpt.new_frame(span.start),
    end: excerpt.new_frame(span.end),
  })

  Timeline {
    name: "{position}",
    frames: excerpt.frames(),
    tracks,
    clips,
    texts: texts.filter(text => text.start < text.end),
    protected: protected.filter(span => span.start < span.end),
  }
}

// `start` is the frame of what remains at which the excerpt plays.
fn cut_track(track: Track, excerpt: Excerpt, start: Frame, timing: Timing?) -> Track {
  proved require excerpt.can_hold(track.keyframes)

  var keyframes = excerpt.keyframes(track.keyframes)
  if timing is some(known) {
    frames = protect_moves(keyframes, start, known).map(key => key.frame)
    keyframes = excerpt.keyframes(track.keyframes, frames)
  }

  Track { layer: track.layer, property: track.property, keyframes }
}
