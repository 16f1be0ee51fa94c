# Notes
README.md explains the words that are used here, such as passage, busy, hurried and try.

## Rules that must always hold
1. I get exactly the number of frames that I asked for.
2. A protected passage plays at the speed that it had, and so does everything else on screen then.
3. Every text stays up for at least its stated minimum, each time that it appears. One that's already
   short of it is lengthened, even if the total length stays the same.
4. My keyframes keep their values and their order, in the whole picture and not only within a track.
   Those that were together stay together.
5. Retiming one appearance of a clip never spoils another, and those that are timed alike share a clip.
6. A length is refused only if no try can reach it, and then I'm told which passages are in the way.
7. My original is never overwritten, and a refusal writes nothing.
8. No frame of a dropped scene is shown, and nothing outside one is lost. Rules 2 to 5 hold for
   everything that remains. A drift that's smoothed does pass through the values that it had there.
9. Scenes go in my order, and never one that I keep. None goes unasked if an earlier try reaches the
   length without hurrying a busy passage, in the timing that it would be saved with.
10. Only drifts are smoothed, and only if I give `--smooth`.
11. Time is shared fairly, as far as the texts' minimums allow.
    - Passages of one pace get the same share of their old lengths, but for rounding. None is starved
      while another could pass it frames, and a busy one isn't hurried while a quiet one could.
    - Added time goes to quiet passages. Busy ones slow down only if nothing is quiet, or for a text that's
      short of its minimum and has no quiet passage.
    - Frames that are lacking are found in the order below, and each step gives only what the earlier ones
      can't. An *overlap* is a passage under two texts, one going and one coming, so it counts for both.
    - **When shortening,** quiet passages shrink, and then busy ones are hurried. Then a quiet overlap gets
      its own frames back, so that the passages beside it can give more. As a last resort, an overlap grows.
    - **When lengthening,** or keeping the length that a try leaves, quiet passages shrink, even to one
      frame. Then a quiet overlap grows, and then a busy one. Nothing is hurried unless every timing of
      that length hurries something, so more time costs me no move and no scene that it needn't.

## Other rules
- A `bezier` is measured through its control values, so one that swings out and back can be busy.
- A hold is quiet, unless it lasts a quarter of a second or less and its jump makes it a fast move, as in
  a flip-book.
- A text is visible for the span that the file gives it, whatever its opacity.
- A move that's partly protected gets new keyframes at the passage's edges, if it would otherwise change
  speed there. Its path stays the same, to half a thousandth.
- Frames that are too few to go round some like passages go to others, one each, even under a text that
  doesn't need them. If that still parts like passages, and so would every rounding of the exact shares,
  the odd frames are spread evenly through them.
- Appearances that other events divide differently may be rounded differently, and get a copy.
- Copies of `logo` are named `logo~2`, `logo~3` and so on, skipping any name in the input. A version that
  didn't change keeps the name, and otherwise the earliest to appear does. A timeline that never appears
  keeps the original of each clip in it.
- A length in seconds has at most three decimal places, and has to be a whole number of frames.
- If an animation needs more than the 65,535 frames that a file can hold, a refusal says so.
- An existing output file is replaced. It's saved before the report is printed.
- `pack` refuses a name that it doesn't know. `unpack` also prints an animation whose parts don't fit
  together, so that it can be mended.

### Dropping scenes
- Dropped scenes that touch make one cut.
- Whether a track jumps at a cut goes by its values at the two ends, rounded to thousandths. So it's held
  there even if every frame that's left shows the same value.
- Where it doesn't jump, or plays on one side only, it gets one keyframe at the cut. It gets none if it
  was standing still and had no keyframe there.
- What's left of a move is busy or quiet by its own speed, and the frame that's held before a jump is
  judged like any other hold.
- In choosing which try to refuse, one that's all protected can get as short as it is. One with a text
  that's too short and all protected has no length at all, so it comes last.

### Smoothing drifts
- A drift is judged before retiming, even if shortening then makes it fast. Each appearance of a clip is
  judged by itself.
- If another cut takes one of its keyframes, it runs straight from or to the keyframe that that cut adds.
- Its keyframes at protected edges go at the nearest one on each side of the cut, even if that's at the
  cut. They belong to the cut, so a report doesn't count them as added at protected edges.
- If those leave it no frames, or too few to be quiet in, it jumps, and a report doesn't say so.
