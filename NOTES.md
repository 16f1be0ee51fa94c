# Notes

## Open questions about the spec
- **What is the format?** The spec gives no layout, so FORMAT.md defines one. It has no loops or
  trimmed clips, a whole number of frames a second, and at most 65,535 frames.
- **May a busy passage change?** The spec shares time among quiet passages, but they seldom hold the
  24 seconds that lie between a 30 and a 6. So busy, unprotected passages change too, but only when
  the quiet ones can't do the job alone. The report says when that happened.
- **Whose order is kept?** That of all keyframes in the whole picture, and not only within a track.
  Two that were on different frames never land on the same one. This can refuse a very short length
  that a looser reading would allow.
- **When is text visible?** For the span of frames that the file states for it. Opacity isn't looked
  at, so a fade counts as reading time unless the span leaves it out.
- **What if a move is only partly protected?** Stretching it would change the protected part's speed,
  so it gets new keyframes at the passage's edges. Its path stays the same, to half a thousandth.
- **Which matters more, even speed or fewer copies?** Each passage is rounded by itself, and like ones
  alike, which saves copies. Where keyframes are a frame or two apart, the rounding adds up: a drift
  with 300 frames keyed on twos and 100 on ones gains 100 frames all in the second part. Rounding each
  event's position instead would be even, but would copy more clips.

## Rules that must always hold
1. I get exactly the number of frames that I asked for.
2. A protected passage plays at the speed that it had, and so does everything else on screen then.
3. Every text stays up for at least its stated minimum, each time that it appears.
4. My keyframes keep their values and their order, and those that were together stay together.
5. Retiming one appearance of a clip never spoils another, and those that are timed alike share a clip.
6. A length is refused only if it's impossible, and then I'm told which passages are in the way.
7. My original is never overwritten, and a refusal writes nothing.

## Other rules
- A passage runs from one event to the next. An event is a keyframe, or either end of a clip, a text
  or a protected span, at any depth. Every passage keeps at least one frame.
- A passage is busy if any move in it averages more, in a second, than 5% of the picture in x or y,
  10% of scale or opacity, or 10 degrees. Otherwise it's quiet, unless it's protected.
- A `bezier` is measured through its control values, so one that swings out and back can be busy.
- A hold is quiet, unless it lasts a quarter of a second or less before such a jump, as in a flip-book.
- Quiet passages change in proportion to their lengths. What a text can't give is shared by the rest.
- When shortening, busy passages speed up only if the quiet ones can't give enough. When lengthening,
  they slow down only if nothing is quiet.
- Busy passages then give just the frames that are lacking. Only if texts stop that does a quiet
  passage under two of them get frames back, so that those beside it can give more.
- As a last resort, shortening may lengthen a passage in which one text is going and another coming.
- A text that's already short of its minimum is lengthened, even if the total length stays the same.
  If none of its passages is quiet, its busy ones slow down.
- Passages of the same length and pace are rounded alike if the odd frames can go elsewhere, to save a
  copy. Otherwise the odd frames are spread evenly through them. Appearances that other events divide
  differently may still be rounded differently, and get a copy.
- A move with no protected part keeps its ease, and is spread over its new length.
- Copies of `logo` are named `logo~2`, `logo~3` and so on, skipping names that are taken. A version
  that didn't change keeps the name, and otherwise the earliest to appear does.
- A timeline that never appears is kept as it is, along with the original of each clip in it.
- A length in seconds has at most three decimal places, and has to be a whole number of frames.
- If an animation needs more than the 65,535 frames that a file can hold, a refusal says so.
- An existing output file is replaced. It's saved before the report is printed.
- `pack` refuses a name that it doesn't know. `unpack` also prints an animation whose parts don't fit
  together, so that it can be mended.
