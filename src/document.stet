// What an animation file holds, as plain data. Nothing here has been checked beyond the range of
// each number: the animation module does that.
import json { Json }

pub const max_frames = 65_535  // The format stores a frame in 16 bits.

// A position in a timeline. It may equal the timeline's length, which stands for its end.
pub type Frame = Int where 0 <= it <= max_frames
pub type FrameCount = Int where 1 <= it <= max_frames
pub type FrameRate = Int where 1 <= it <= 255

// The format stores a value in 32 bits, as thousandths.
pub type Value = Decimal(3) where -2_147_483.648 <= it <= 2_147_483.647

// Rotation is in degrees. The others are percentages, and x and y are of the picture's size.
pub type Property = x | y | scale | rotation | opacity

// How a value gets from one keyframe to the next.
pub type Ease =
  | linear
  | hold
  | ease_in
  | ease_out
  | ease_in_out
  | bezier(first: Value, second: Value)  // a cubic curve with these two control values

pub data Keyframe { frame: Frame, value: Value, ease: Ease = :linear }

pub data Track { layer: Text, property: Property, keyframes: List<Keyframe> }

// Plays the whole of the timeline that's named `clip`, frame for frame, from `start`.
pub data Placement { layer: Text, clip: Text, start: Frame }

// Text that can be read from `start` until just before `end`, and needs `minimum` frames.
pub data Caption { layer: Text, words: Text, start: Frame, end: Frame, minimum: Frame }

// A passage that has to keep its speed, from `start` until just before `end`.
pub data Protection { name: Text, start: Frame, end: Frame }

pub data Timeline {
  name: Text,
  frames: FrameCount,
  tracks: List<Track> = [],
  clips: List<Placement> = [],
  texts: List<Caption> = [],
  protected: List<Protection> = [],
}

// Frames of the main timeline that a cut-down may drop, from `start` until just before `end`.
pub data Scene { name: Text, start: Frame, end: Frame }

// The first timeline is the advertisement, and the others are its clips. The optional scenes are in
// the order in which they should go.
pub data Document { fps: FrameRate, timelines: List<Timeline>, optional: List<Scene> = [] }

Document is Json { omits_defaults = true }
