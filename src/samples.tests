// Short ways to write animations in tests.
import ./animation { Animation }
import ./cutdown { CutDown }
import ./cuts { Cuts }
import ./document { Caption, Document, Ease, Frame, Keyframe, Placement, Protection, Timeline }
import ./document { FrameCount, Scene, Track, Value }
import ./rules { Reading, Rules }
import ./survey { Pace, Passage }

pub fn key(frame: Frame, value: Value, ease: Ease = :linear) -> Keyframe {
  Keyframe { frame, value, ease }
}

// A track that moves a layer sideways through these frames and values.
pub fn slide(keys: [(Frame, Value)], ease: Ease = :linear, layer: Str = "box") -> Track {
  keyframes = keys.map(((frame, value)) => Keyframe { frame, value, ease })
  Track { layer, property: :x, keyframes }
}

pub fn place(clip: Str, start: Frame) -> Placement { Placement { layer: clip, clip, start } }

pub fn text(words: Str, start: Frame, end: Frame, minimum: Frame) -> Caption {
  Caption { layer: "text", words, start, end, minimum }
}

pub fn protect(name: Str, start: Frame, end: Frame) -> Protection {
  Protection { name, start, end }
}

pub fn scene(name: Str, start: Frame, end: Frame) -> Scene { Scene { name, start, end } }

pub fn animate(take timelines: List<Timeline>, take optional: List<Scene> = []) -> Animation {
  Animation(Document { fps: 30, timelines, optional })
}

// Scenes with these starts and ends, each named after its start.
pub fn scenes_at(spans: [(Frame, Frame)]) -> List<Scene> {
  spans.map(((start, end)) => scene("{start}", start, end))
}

// An animation with all of its scenes dropped, if it has any.
pub fn cut_down(take timelines: List<Timeline>, scenes: [Scene], smooth: Bool = false) -> CutDown {
  CutDown.whole(animate(timelines, scenes), smooth).without(scenes)
}

// What's left of a track in a timeline of 100 frames, when these spans go and nothing is smoothed.
pub fn cut_keyframes(track: Track, spans: [(Frame, Frame)]) -> List<Keyframe> {
  Cuts(100, scenes_at(spans)).excerpt(0, 100).keyframes(track.keyframes, Map())
}

// Rules for passages of these paces and lengths, and texts that are each (first, end, minimum).
pub fn rules_for(paces: [(Pace, FrameCount)], texts: [(Size, Size, Frame)] = []) -> Rules {
  var passages = List<Passage>(), start = 0
  for (pace, frames) in paces {
    passages.push(Passage { start, frames, pace })
    start += frames
  }

  Rules {
    passages,
    readings: texts.map(((first, end, minimum)) => Reading { first, end, minimum }),
  }
}
