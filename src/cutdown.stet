// Makes what's left of an animation, once some scenes are dropped, into an animation of its own.
part proofs/cutdown

import ./animation { Animation }
import ./cuts { Cuts, Excerpt, Glides }
import ./document { Caption, Document, Frame, Placement, Protection, Scene, Timeline, Track }
import ./drifts { Smoothing }
import ./editing { Trim, is_cut_down }
import ./player { find_timeline, has_sound_clips, is_well_formed }
import ./splitting { split_moves }
import ./survey { Mark, Passage, Survey, TextMark, find_protected_frames, main_appears_once }
import ./timing { Timing }

// An animation with its survey.
pub type Reel { pub readonly animation: Animation, pub readonly survey: Survey }
  claim @survey.describes(@animation.document)

fn Reel.new(take animation: Animation) -> Reel {
  survey = Survey.of(animation)
  Reel { animation, survey }
}

// One appearance of a timeline: its position in its document, and the frame at which it starts.
pub data Showing { position: Size, start: Frame }

pub type CutDown {
  pub readonly input: Frozen<Reel>,
  pub readonly dropped: List<Scene>,
  pub readonly smooth: Bool,  // whether drifts carry on across the cuts
  pub readonly cuts: Cuts,
  // A dropped scene is still listed here, with no frames, which makes its cut an event.
  pub readonly remains: Frozen<Reel>,
  // For each of the input's timelines, where its appearances are in what remains, in order.
  pub readonly showings: List<List<Showing>>,
  // What the tracks that remain were cut from, and how. Both are empty if nothing is dropped.
  sources: Sources,
  smoothing: Smoothing?,
}
  claim is_cut_down(@input.animation.document, @dropped, @smooth, @remains.animation.document)
  claim starts_with_main(@showings)
  claim if @dropped.size > 0 {
    @cuts.dropped == @dropped
      and @smooth == (@smoothing is not none)
      and (if @smoothing is some(known) { known.is_for(@input.animation.document, @dropped) })
      and @sources.give_all(
        @input.animation.document, @dropped, @smooth, @remains.animation.document.timelines,
      )
  }

spec fn starts_with_main(showings: [List<Showing>]) -> Bool {
  showings.size > 0
    and showings[0].size > 0
    and every shown in showings[0] { shown == Showing { position: 0, start: 0 } }
}

// The animation with nothing dropped. `smooth` applies to each cut-down that's made from it.
pub fn CutDown.whole(take animation: Animation, smooth: Bool = false) -> CutDown {
  uncut(Frozen.of(Reel(animation)), smooth)
}

fn uncut(input: Frozen<Reel>, smooth: Bool) -> CutDown {
  appearances = input.survey.appearances
  proof main_appears_once(input.animation.document, appearances)
  showings = List.filled_by(appearances.size, position => {
    appearances[position].map(start => Showing { position, start })
  })

  cuts = Cuts(input.animation.frames(), [])
  sources = Sources { origins: [], positions: Map() }
  CutDown { input, dropped: [], smooth, cuts, remains: input, showings, sources, smoothing: none }
}

// The same input with just these scenes dropped. They have to leave a frame.
pub fn CutDown.without(self, take dropped: List<Scene>) -> CutDown {
  claim result.input.animation.document == @input.animation.document
    and result.dropped == old dropped
    and result.smooth == @smooth

  if dropped.is_empty() { return uncut(@input, @smooth) }

  cuts = Cuts(@input.animation.frames(), dropped)
  (sources, showings) = find_sources(@input.value, cuts)
  smoothing: Smoothing? = if @smooth { smoothing_for(@input.value, cuts) } else { none }
  timelines =
    sources.origins.map(origin => cut_timeline(@input.animation, cuts, sources, origin, smoothing))
  remains = Frozen.of(
    Reel(assemble(@input.animation, cuts, timelines, proof_only(sources), proof_only(@smooth)))
  )
  CutDown { input: @input, dropped, smooth: @smooth, cuts, remains, showings, sources, smoothing }
}

// The same cut-down, in which the tracks that lost frames already have the keyframes that `timing`
// needs at protected edges. The cut rounded those tracks, and splitting them as they are would
// round them twice, so they get their values from the input.
pub fn CutDown.split_for(self, timing: Timing) -> CutDown {
  proved require @dropped.size > 0
  claim result.input.animation.document == @input.animation.document
    and result.dropped == @dropped
    and result.smooth == @smooth

  timelines = List.filled_by(@sources.origins.size, at => @split_timeline(at, timing))
  remains = Frozen.of(
    Reel(assemble(@input.animation, @cuts, timelines, proof_only(@sources), proof_only(@smooth)))
  )
  CutDown { ..self, remains }
}

fn CutDown.split_timeline(self, at: Size, timing: Timing) -> Timeline {
  proved require @dropped.size > 0 and at < @sources.origins.size
  claim @sources.give(@input.animation.document, @dropped, @smooth, @sources.origins[at], result)

  origin = @sources.origins[at]
  was = @input.animation.document.timelines[origin.position]
  now = @remains.animation.document.timelines[at]
  excerpt = @cuts.excerpt(origin.start, was.frames)
  if excerpt.is_whole() { return now }

  tracks = List.filled_by(was.tracks.size, index => {
    split = split_moves(now.tracks[index].keyframes, @cuts.new_frame(origin.start), timing)
    cut_track(was.tracks[index], excerpt, @smoothing, split.map(key => key.frame))
  })

  Timeline { ..now, tracks }
}

fn smoothing_for(input: Reel, cuts: Cuts) -> Smoothing {
  claim result.is_for(input.animation.document, cuts.dropped)

  is_protected = find_protected_frames(input.animation, input.survey.protections)
  prove every frame: Int {
    if player.is_protected(input.animation.document, frame) { 0 <= frame < is_protected.size }
  } by {
    player.events_are_inside(input.animation.document, frame)
  }

  Smoothing(input.animation.document.fps, is_protected, cuts)
}

// Where a passage of what remains was in the input. None runs across a cut.
pub fn CutDown.in_input(self, passage: Passage) -> Passage {
  Passage { ..passage, start: @cuts.old_frame(passage.start) }
}

// The input's texts that have a frame left, in its order and its frames.
pub fn CutDown.surviving_texts(self) -> List<TextMark> {
  @input.survey.texts.filter(text => @survives(text.span))
}

pub fn CutDown.surviving_protections(self) -> List<Mark> {
  @input.survey.protections.filter(span => @survives(span))
}

fn CutDown.survives(self, span: Mark) -> Bool { @cuts.frames_left(span.start, span.end) > 0 }

// Each of the texts that remain, in turn, as it was in the input. Two that are left with the same
// span and minimum may be swapped, since whatever a refusal says of one is true of the other.
pub fn CutDown.texts_in_input(self) -> List<TextMark> {
  texts = @remains.survey.texts
  if @dropped.is_empty() { return texts }

  order = List
    .filled_by(texts.size, at => at)
    .sorted_by(at => (texts[at].span.start, texts[at].span.end, texts[at].minimum))
  originals = @surviving_texts().sorted_by(
    text => (@cuts.new_frame(text.span.start), @cuts.new_frame(text.span.end), text.minimum)
  )

  var found = copy texts
  for rank, at in order { found[at] = originals[rank] }
  found
}

// Which timelines remain. The appearances of a clip that are left whole share one, and each that
// loses frames has its own.
type Sources {
  origins: List<Origin>,
  // for each appearance of a clip in the input, the one that plays it
  positions: Map<Showing, Size>,
}

// A timeline that remains, and an appearance in the input that it's cut from. Its name is just a
// number. It gets a real one when it's rewritten, since only then is it known which are alike.
data Origin { name: Text, position: Size, start: Frame }

// Also returns where each of the input's timelines appears in what remains.
fn find_sources(input: Reel, cuts: Cuts) -> (Sources, List<List<Showing>>) {
  claim result.0.suit(input.animation.document, cuts.dropped) and starts_with_main(result.1)
  claim result.0.origins.first() is some(main) and main.position == 0 and main.start == 0

  document = input.animation.document
  var sources = Sources { origins: [Origin { name: "0", position: 0, start: 0 }], positions: Map() }
  var showings: List<List<Showing>> = [[Showing { position: 0, start: 0 }]]
  for position in 1..document.timelines.size {
    showings.push(sources.add_clip(document, cuts, position, input.survey.appearances[position]))
  }

  (sources, showings)
}

fn Sources.add_clip(
  edit self,
  document: Document,
  cuts: Cuts,
  position: Size,
  starts: [Frame],
) -> List<Showing> {
  proved require @suit(document, cuts.dropped) and @origins.size > 0
  claim @suit(document, cuts.dropped) and @origins.first() == (old @origins).first()

  frames = document.timelines[position].frames
  var whole: Size? = none, showings = List<Showing>()
  for start in starts {
    invariant if whole is some(at) {
      @origins.get(at) is some(origin)
        and origin.position == position
        and every frame in 0..=frames {
          Trim { dropped: cuts.dropped, start: origin.start }.new_frame(frame) == frame
        }
    }

    left = cuts.frames_left(start, start + frames)
    if left == 0 { continue }

    spec trim = Trim { dropped: cuts.dropped, start }
    proof whole_keeps_its_frames(trim, frames)
    source = if left == frames { whole else @origins.size } else { @origins.size }
    if left == frames { whole = source }
    if source == @origins.size { @origins.push(Origin { name: "{source}", position, start }) }
    @positions[Showing { position, start }] = source
    showings.push(Showing { position: source, start: cuts.new_frame(start) })
  }

  showings
}

// Makes an animation of the timelines that remain, with the scenes where the cuts leave them.
fn assemble(
  input: Animation,
  cuts: Cuts,
  take timelines: List<Timeline>,
  sources: ProofOnly<Sources>,
  smooth: ProofOnly<Bool>,
) -> Animation {
  proved require sources.give_all(input.document, cuts.dropped, smooth, timelines)
  claim result.document.timelines == old timelines
  claim if cuts.dropped.size > 0 {
    is_cut_down(input.document, cuts.dropped, smooth, result.document)
  }

  optional = input.document.optional.map(scene => Scene {
    name: scene.name,
    start: cuts.new_frame(scene.start),
    end: cuts.new_frame(scene.end),
  })

  remains = Animation(Document { fps: input.document.fps, timelines, optional }) catch _ {
    panic("what remains is well formed")
  }

  spec trim = Trim { dropped: cuts.dropped, start: 0 }
  spec before = input.document
  spec after = remains.document
  prove every depth: Size {
    trim.has_timeline(before, smooth, after, before.timelines[0], after.timelines[0], depth)
  } by {
    every_depth_is_cut(before, smooth, after, sources, trim, 0, depth)
  }

  remains
}

fn cut_timeline(
  input: Animation,
  cuts: Cuts,
  sources: Sources,
  origin: Origin,
  smoothing: Smoothing?,
) -> Timeline {
  proved require sources.suit(input.document, cuts.dropped)
  proved require if smoothing is some(known) { known.is_for(input.document, cuts.dropped) }
  claim sources.give(input.document, cuts.dropped, smoothing is not none, origin, result)

  timeline = input.document.timelines[origin.position]
  excerpt = cuts.excerpt(origin.start, timeline.frames)
  prove every trim: Trim {
    if trim.dropped == cuts.dropped and origin.can_play(input.document, origin.position, trim) {
      excerpt.is_for(trim) and (excerpt.is_whole() or trim.start == excerpt.start)
    }
  }

  Timeline {
    name: origin.name,
    frames: excerpt.frames(),
    tracks: timeline.tracks.map(track => cut_track(track, excerpt, smoothing)),
    clips: cut_clips(input, cuts, sources, timeline, origin.start),
    texts: cut_texts(timeline.texts, excerpt),
    protected: cut_protections(timeline.protected, excerpt),
  }
}

// Besides the keyframes that its cuts call for, it gets one at each of the new frames in `extra`.
fn cut_track(track: Track, excerpt: Excerpt, smoothing: Smoothing?, extra: [Frame] = []) -> Track {
  proved require excerpt.can_hold(track.keyframes)
  claim every before: Document {
    every trim: Trim {
      if excerpt.is_for(trim)
          and (excerpt.is_whole() or trim.start == excerpt.start)
          and (if smoothing is some(known) { known.is_for(before, trim.dropped) }) {
        trim.has_track(before, smoothing is not none, track, result, excerpt.old_length())
      }
    }
  }

  if excerpt.is_whole() { return track }

  glides = smoothing?.glides(track, excerpt) else Glides()
  keyframes = excerpt.keyframes(track.keyframes, glides, extra)
  Track { layer: track.layer, property: track.property, keyframes }
}

// `start` is the frame of the input at which the timeline plays.
fn cut_clips(
  input: Animation,
  cuts: Cuts,
  sources: Sources,
  timeline: Timeline,
  start: Frame,
) -> List<Placement> {
  proved require sources.suit(input.document, cuts.dropped)
    and has_sound_clips(input.document, timeline)
  spec own = Trim { dropped: cuts.dropped, start }
  claim every trim: Trim {
    if are_cut_alike(own, trim, timeline.frames) {
      sources.are_all_placed(input.document, trim, timeline.clips, result)
    }
  }

  var clips = List<Placement>()
  for placement in timeline.clips {
    if cut_clip(input, cuts, sources, placement, start, proof_only(timeline.frames)) is some(clip) {
      clips.push(clip)
    }
  }

  clips
}

fn cut_clip(
  input: Animation,
  cuts: Cuts,
  sources: Sources,
  placement: Placement,
  outer_start: Frame,
  outer_frames: ProofOnly<Int>,
) -> Placement? {
  proved require sources.suit(input.document, cuts.dropped)
  proved require find_timeline(input.document, placement.clip) is some(clip)
    and placement.start + input.document.timelines[clip].frames <= outer_frames
  spec own = Trim { dropped: cuts.dropped, start: outer_start }
  claim every trim: Trim {
    if are_cut_alike(own, trim, outer_frames) {
      trim.keeps_clip(input.document, placement) == (result is not none)
        and if result is some(now) { sources.are_placed(input.document, trim, placement, now) }
    }
  }

  (position, start) = (input.position_of(placement.clip), outer_start + placement.start)
  frames = input.document.timelines[position].frames
  prove every trim: Trim {
    if are_cut_alike(own, trim, outer_frames) {
      are_cut_alike(
        Trim { dropped: own.dropped, start },
        Trim { dropped: trim.dropped, start: trim.start + placement.start },
        frames,
      )
    }
  }

  if cuts.frames_left(start, start + frames) <= 0 { return none }

  source = sources.positions.get(Showing { position, start })
    else panic("every appearance that's left has a source")
  Placement {
    layer: placement.layer,
    clip: sources.origins[source].name,
    start: cuts.frames_left(outer_start, start),
  }
}

fn cut_texts(texts: [Caption], excerpt: Excerpt) -> List<Caption> {
  claim every trim: Trim {
    if excerpt.is_for(trim) { trim.has_texts(texts, result) }
  }

  left = texts.filter(text => excerpt.new_frame(text.start) < excerpt.new_frame(text.end))
  left.map(text => Caption {
    ..text,
    start: excerpt.new_frame(text.start),
    end: excerpt.new_frame(text.end),
  })
}

fn cut_protections(spans: [Protection], excerpt: Excerpt) -> List<Protection> {
  claim every trim: Trim {
    if excerpt.is_for(trim) { trim.has_protections(spans, result) }
  }

  left = spans.filter(span => excerpt.new_frame(span.start) < excerpt.new_frame(span.end))
  left.map(span => Protection {
    name: span.name,
    start: excerpt.new_frame(span.start),
    end: excerpt.new_frame(span.end),
  })
}
