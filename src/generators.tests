// Makes up advertisements from a seed, for the tests that try many.
import random
import ./animation { Animation }
import ./document { Document, Ease, Frame, Timeline, Track, Value }
import ./samples { place, protect, scene, slide, text }
import ./survey { Survey }

// Three timelines, each of which may place those after it.
pub fn made_up(seed: u64) -> Document {
  var rng = random.new(seed), timelines = List<Timeline>()
  lengths = [25 + rng.below(16), 8 + rng.below(8), 2 + rng.below(6)]
  for depth, frames in lengths {
    var timeline = Timeline { name: "t{depth}", frames }
    for layer in 0..rng.below(3) { timeline.tracks.push(made_up_track(edit rng, frames, layer)) }
    for inner in depth + 1..lengths.size {
      for _ in 0..rng.below(3) {
        timeline.clips.push(place("t{inner}", rng.below(frames - lengths[inner] + 1)))
      }
    }

    for _ in 0..rng.below(3) {
      start = rng.below(frames)
      shown = 1 + rng.below(frames - start)
      timeline.texts.push(text("words", start, start + shown, rng.below(shown + 2)))
    }

    if rng.below(2) == 0 {
      start = rng.below(frames)
      timeline.protected.push(protect("move", start, min(start + 1 + rng.below(6), frames)))
    }

    timelines.push(timeline)
  }

  Document { fps: 2, timelines }
}

// Its values rise, slowly or fast, so a keyframe can be recognized by its value.
fn made_up_track(edit rng: random.Rng, frames: Int, layer: Int) -> Track {
  eases: [Ease; 5] = [:linear, :hold, :ease_in, :ease_out, :ease_in_out]
  var track = slide([], layer: "{layer}"), frame = rng.below(frames), units = 0
  while frame <= frames {
    track.keyframes.append(slide([(frame, Value.units(units))], eases[rng.below(5)]).keyframes)
    frame += 1 + rng.below(frames)
    units += if rng.below(3) == 0 { 500_000 } else { 2000 }
  }

  track
}

// A made-up advertisement with scenes in any order, some of which touch.
pub fn made_up_with_scenes(seed: u64) -> Document {
  var document = made_up(seed), rng = random.new(~seed), start = 0
  frames = document.timelines[0].frames
  spans = Survey.of(Animation(document)).protections
  for end in 1..=frames {
    if end < frames and (rng.below(5) > 0 or spans.any(span => span.start < end < span.end)) {
      continue
    }

    document.optional.push(scene("s{start}", start, end))
    start = end
  }

  rng.shuffle(edit document.optional)
  document.optional.truncate(min(document.optional.size - 1, 4))
  document
}

// Each timeline gets two more tracks, of long linear moves. Some are too fast to be drifts.
pub fn made_up_with_drifts(seed: u64) -> Document {
  var document = made_up_with_scenes(seed), rng = random.new(seed +% 1)
  for edit timeline in document.timelines {
    end = timeline.frames
    middle = 1 + rng.below(end - 1)
    spreads: List<List<Int>> = [[rng.below(2), end], [0, middle, end]]
    for frames in spreads {
      keys = frames.map(frame => (Frame(frame), Value.units(rng.below(1 + 2500 * end))))
      timeline.tracks.push(slide(keys, layer: "drift {frames.size}"))
    }
  }

  document
}
