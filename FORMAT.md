# The animation format

An animation is a list of timelines. The first is the advertisement, and the others are clips, which
any timeline may place any number of times, so long as none ends up inside itself. No two timelines
have the same name, and no timeline has two tracks for one property of one layer.

Frames count from 0 within each timeline. A span runs from `start` until just before `end`, has at
least one frame, and lies inside its timeline.

| Part | Meaning |
|-|-|
| track | One property of one layer over time. It has at least one keyframe, in rising order of frames, and holds still before the first and after the last. A keyframe may sit on the timeline's end, for a move to aim at. |
| clip | Plays the whole of another timeline, frame for frame, from `start`. It has to fit. |
| text | Words that can be read during a span, and the `minimum` number of frames that they need. |
| protected | A named span that has to keep its speed. |

An animation may also have `optional` scenes, listed in the order in which they should go. A scene is a
named span of the main timeline. Scenes have different names, don't overlap, and leave at least one
frame outside them all. Neither edge of one falls strictly inside a protected span, at any depth.

A layer is just a name for the player. A property is `x` or `y` (percent of the picture's width or
height), `scale` or `opacity` (percent), or `rotation` (degrees). Values have three decimal places.

A keyframe's ease says how its value `a` gets to the next keyframe's value `b`, as `t` goes from 0 to 1:

| Code | Ease | Value |
|-|-|-|
| 0 | `linear` | `a + (b - a) t` |
| 1 | `hold` | `a`, until the next keyframe |
| 2 | `ease_in` | `a + (b - a) t²` |
| 3 | `ease_out` | `a + (b - a) (2t - t²)` |
| 4 | `ease_in_out` | `a + (b - a) (3t² - 2t³)` |
| 5 | `bezier` | `a (1-t)³ + 3 first (1-t)² t + 3 second (1-t) t² + b t³` |

## Bytes
Numbers are little-endian. A `list` is a u32 count and then the items. A `string` is a u32 count of
bytes and then UTF-8. A `value` is an i32 of thousandths.

    file       "ANIM", version: u8, fps: u8, list of timeline, in version 2 a list of scene, checksum: u32
    timeline   name: string, frames: u16, list of track, list of clip, list of text, list of protected
    track      layer: string, property: u8, list of keyframe
    keyframe   frame: u16, value, ease: u8, and for a bezier only, first: value, second: value
    clip       layer: string, timeline's name: string, start: u16
    text       layer: string, words: string, start: u16, end: u16, minimum: u16
    protected  name: string, start: u16, end: u16
    scene      name: string, start: u16, end: u16

The version is 1 if there are no scenes, and 2 if there are any.

Properties are numbered from 0 in the order x, y, scale, rotation, opacity. `fps` and `frames` are at
least 1. The checksum is the CRC-32 (as in zlib) of every byte before it.
