// Makes up inputs for the tests that try many.
import random
import ./animation { Animation }
import ./document { Document, Ease, Frame, FrameCount, Timeline, Track, Value }
import ./rules { Rules }
import ./samples { place, protect, rules_for, scene, slide, text }
import ./survey { Pace, Survey }

// ## Whole advertisements

// Three timelines, each of which may place those after it.
pub fn made_up(seed: u64) -> Document {
  var rng = random.new(seed), timelines = List<Timeline>()
  lengths = [25 + rng.below(16), 8 + rng.below(8), 2 + rng.below(6)]
  for depth, frames in lengths {
    var timeline = Timeline { name: "t{depth}", frames }
    for layer in 0..rng.below(3) { timeline.tracks.push(made_up_track(edit rng, frames, layer)) }
    for inner in depth + 1..lengths.size {
      for _ in 0..rng.below(3) {
        timeline.clips.push(place("t{inner}", rng.below(frames - lengths[inner] + 1)))
      }
    }

    for _ in 0..rng.below(3) {
      start = rng.below(frames)
      shown = 1 + rng.below(frames - start)
      timeline.texts.push(text("words", start, start + shown, rng.below(shown + 2)))
    }

    if rng.below(2) == 0 {
      start = rng.below(frames)
      timeline.protected.push(protect("move", start, min(start + 1 + rng.below(6), frames)))
    }

    timelines.push(timeline)
  }

  Document { fps: 2, timelines }
}

// Its values rise, slowly or fast, so a keyframe can be recognized by its value.
fn made_up_track(edit rng: random.Rng, frames: Int, layer: Int) -> Track {
  eases: [Ease; 5] = [:linear, :hold, :ease_in, :ease_out, :ease_in_out]
  var track = slide([], layer: "{layer}"), frame = rng.below(frames), units = 0
  while frame <= frames {
    track.keyframes.append(slide([(frame, Value.units(units))], eases[rng.below(5)]).keyframes)
    frame += 1 + rng.below(frames)
    units += if rng.below(3) == 0 { 500_000 } else { 2000 }
  }

  track
}

// A made-up advertisement with scenes in any order, some of which touch.
pub fn made_up_with_scenes(seed: u64) -> Document {
  var document = made_up(seed), rng = random.new(~seed), start = 0
  frames = document.timelines[0].frames
  spans = Survey.of(Animation(document)).protections
  for end in 1..=frames {
    if end < frames and (rng.below(5) > 0 or spans.any(span => span.start < end < span.end)) {
      continue
    }

    document.optional.push(scene("s{start}", start, end))
    start = end
  }

  rng.shuffle(edit document.optional)
  document.optional.truncate(min(document.optional.size - 1, 4))
  document
}

// Each timeline gets two more tracks, of long linear moves. Some are too fast to be drifts.
pub fn made_up_with_drifts(seed: u64) -> Document {
  var document = made_up_with_scenes(seed), rng = random.new(seed +% 1)
  for edit timeline in document.timelines {
    end = timeline.frames
    middle = 1 + rng.below(end - 1)
    spreads: List<List<Int>> = [[rng.below(2), end], [0, middle, end]]
    for frames in spreads {
      keys = frames.map(frame => (Frame(frame), Value.units(rng.below(1 + 2500 * end))))
      timeline.tracks.push(slide(keys, layer: "drift {frames.size}"))
    }
  }

  document
}

// ## Just the passages and their texts

pub type Short = Int where 1 <= it <= 4
pub type Minimum = Int where 0 <= it <= 9

// Generated rules that are small enough to try all the lengths of.
pub data SmallRules { paces: List<(Pace, Short)>, texts: List<(u8, u8, Minimum)> }
  where 1 <= paces.size <= 5

pub fn SmallRules.rules(self) -> Rules {
  texts = @texts.first_items(4).map(((a, b, minimum)) => {
    (one, other) = (Int(a) % @paces.size, Int(b) % @paces.size)
    (Size(min(one, other)), Size(max(one, other) + 1), Frame(minimum))
  })

  rules_for(@paces.map(((pace, frames)) => (pace, FrameCount(frames))), texts)
}

// Up to thirty passages, under texts that start and end anywhere.
pub fn made_up_tangle(edit rng: random.Rng) -> Rules {
  var paces = List<(Pace, FrameCount)>()
  var texts = List<(Size, Size, Frame)>()
  for _ in 0..6 + rng.below(25) { paces.push((Pace.all[rng.below(3)], 1 + rng.below(40))) }
  for _ in 0..rng.below(15) {
    first = rng.below(paces.size)
    end = min(first + 1 + rng.below(6), paces.size)
    had = paces[first..end].sum(((_, frames)) => Int(frames))
    can_grow = paces[first..end].any(((pace, _)) => pace != :protected)
    texts.push((first, end, rng.below(had + if can_grow { 10 } else { 1 })))
  }

  rules_for(paces + [(:quiet, 1)], texts)
}

// Passages under texts that all have their minimums, and often overlap.
pub fn made_up_overlaps(edit rng: random.Rng) -> Rules {
  var paces = List<(Pace, FrameCount)>(), texts = List<(Size, Size, Frame)>()
  for _ in 0..6 + rng.below(8) {
    pace: Pace = if rng.below(6) == 0 { :protected } else { Pace.all[rng.below(2)] }
    paces.push((pace, 1 + rng.below(if rng.below(2) == 0 { 4 } else { 40 })))
  }

  for _ in 0..3 + rng.below(5) {
    first = rng.below(paces.size - 1)
    end = min(first + 2 + rng.below(3) - rng.below(2), paces.size)
    had = paces[first..end].sum(((_, frames)) => Int(frames))
    texts.push((first, end, had - rng.below(if rng.below(3) == 0 { had } else { had / 3 + 1 })))
  }

  rules_for(paces, texts)
}

// The same, but some texts may be short of their minimums, and many passages may be alike.
pub fn made_up_short_texts(seed: u64) -> Rules {
  var rng = random.new(seed)
  overlaps = made_up_overlaps(edit rng)
  step = 1 + 9 * rng.below(2)
  paces =
    overlaps.passages.map(passage => (passage.pace, FrameCount(Int(passage.frames).round_up(step))))
  texts = overlaps.readings.map(text => {
    can_grow = paces[text.first..text.end].any(((pace, _)) => pace != :protected)
    more = if can_grow and rng.below(3) == 0 { rng.below(80) } else { 0 }
    (text.first, text.end, Frame(text.minimum + more))
  })

  // One that's all protected has just one length, and any other is refused.
  can_change = paces.any(((pace, _)) => pace != :protected)
  rules_for(if can_change { paces } else { paces + [(:quiet, 1)] }, texts)
}

// Passages of one pace, in a few lengths. They're long enough that none shrinks to one frame.
pub fn made_up_twins(edit rng: random.Rng) -> Rules {
  pace = Pace.all[rng.below(2)]
  kinds = List.filled_by(2 + rng.below(3), _ => FrameCount(20 + rng.below(60)))
  rules_for(List.filled_by(4 + rng.below(5), _ => (pace, kinds[rng.below(kinds.size)])))
}
