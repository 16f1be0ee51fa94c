// Short ways to write animations in tests.
import ./animation { Animation }
import ./document { Caption, Document, Ease, Frame, Keyframe, Placement, Protection, Timeline }
import ./document { Track, Value }

// A track that moves a layer sideways through these frames and values.
pub fn slide(keys: [(Frame, Value)], ease: Ease = :linear, layer: Str = "box") -> Track {
  keyframes = keys.map(((frame, value)) => Keyframe { frame, value, ease })
  Track { layer, property: :x, keyframes }
}

pub fn place(clip: Str, start: Frame) -> Placement { Placement { layer: clip, clip, start } }

pub fn text(words: Str, start: Frame, end: Frame, minimum: Frame) -> Caption {
  Caption { layer: "text", words, start, end, minimum }
}

pub fn protect(name: Str, start: Frame, end: Frame) -> Protection {
  Protection { name, start, end }
}

pub fn animate(take timelines: List<Timeline>) -> Animation {
  Animation(Document { fps: 30, timelines })
}
