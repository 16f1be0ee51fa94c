# Notes

## Open questions about the spec
- **When lengthening, should an overlap grow before other quiet passages shrink?** The ticket has it grow
  "first, as far as is needed". That's read as needed to spare the moves, so a quiet passage elsewhere
  still gives its frames first, and can be left with one.
- **May a text get an odd frame that it doesn't need, to save a copy?** Twins of 35 frames beside a text
  with 81 that needs 80 could be 36, 35 and 80. That's taken as rounding, so the twins stay alike.

## Rules that must always hold
1. I get exactly the number of frames that I asked for.
2. A protected passage plays at the speed that it had, and so does everything else on screen then.
3. Every text stays up for at least its stated minimum, each time that it appears.
4. My keyframes keep their values and their order, and those that were together stay together.
5. Retiming one appearance of a clip never spoils another, and those that are timed alike share a clip.
6. A length is refused only if no try can reach it, and then I'm told which passages are in the way.
7. My original is never overwritten, and a refusal writes nothing.
8. No frame of a dropped scene is shown, and nothing outside one is lost. Rules 2 to 5 hold for
   everything that remains. A drift that's smoothed does pass through the values that it had there.
9. Scenes go in my order, and never one that I keep. None goes unasked if an earlier try reaches the
   length without hurrying a busy passage, in the timing that it would be saved with.
10. Only drifts are smoothed, and only if I give `--smooth`. Every other move is cut the same either way.
11. No passage is starved while another could pass it frames, with every text keeping its minimum. Those
    of one pace get the same share of their old lengths, but for rounding, and a busy one isn't hurried
    while a quiet one could pass it a frame.
12. If I ask for at least as many frames as a try leaves, it hurries no busy passage unless every timing
    of that length does. So more time costs me no move and no scene that it needn't.

## Other rules
- Order is kept among all the keyframes in the picture, and not only within a track.
- A text is visible for the span that the file gives it, whatever its opacity.
- A move that's partly protected gets new keyframes at the passage's edges, if it would otherwise change
  speed there. Its path stays the same, to half a thousandth.
- A passage runs from one event to the next. An event is a keyframe, or either end of a clip, a text
  or a protected span, at any depth, or of a scene, kept or dropped. Every passage keeps at least one frame.
- A passage is busy if any move in it averages more, in a second, than 5% of the picture in x or y,
  10% of scale or opacity, or 10 degrees. Otherwise it's quiet, unless it's protected.
- A `bezier` is measured through its control values, so one that swings out and back can be busy.
- A hold is quiet, unless it lasts a quarter of a second or less before such a jump, as in a flip-book.
- Quiet passages change in proportion to their lengths. What a text can't give is shared by the rest.
- When shortening, busy passages speed up only if the quiet ones can't give enough. When lengthening,
  they slow down only if nothing is quiet.
- Busy passages then give just the frames that are lacking. When shortening, only if texts stop that does
  a quiet passage under two of them get frames back, so that those beside it can give more.
- As a last resort, shortening may lengthen a passage in which one text is going and another coming.
- When lengthening, such a passage grows before anything is hurried, but only by what the other quiet
  passages can't give. A quiet one grows before a busy one.
- A text that's already short of its minimum is lengthened, even if the total length stays the same.
  If none of its passages is quiet, its busy ones slow down.
- Like passages are those of the same length and pace. To save a copy, frames that are too few to go
  round them go to others, one each. That counts as rounding, even under a text that has its minimum.
- If that still parts some, and rounding each exact share up or down can part none, that's done instead.
  Otherwise the odd frames are spread evenly through them. README.md gives the limits that texts set.
- Appearances that other events divide differently may still be rounded differently, and get a copy.
- A move with no protected part keeps its ease, and is spread over its new length.
- Copies of `logo` are named `logo~2`, `logo~3` and so on, skipping names that are taken. A version
  that didn't change keeps the name, and otherwise the earliest to appear does.
- A timeline that never appears is kept as it is, along with the original of each clip in it.
- A length in seconds has at most three decimal places, and has to be a whole number of frames.
- If an animation needs more than the 65,535 frames that a file can hold, a refusal says so.
- An existing output file is replaced. It's saved before the report is printed.
- `pack` refuses a name that it doesn't know. `unpack` also prints an animation whose parts don't fit
  together, so that it can be mended.

### Dropping scenes
- Dropped scenes that touch make one cut.
- Unless it's smoothed there, a track jumps at a cut if its values at the two ends differ once they're
  rounded to thousandths.
- Where it doesn't jump, or plays on one side only, it gets one keyframe at the cut. It gets none if it
  was standing still and had no keyframe there.
- The hold at a cut stays, even if every frame that's left shows the same value.
- What's left of a move is busy or quiet by its own speed, and the frame that's held before a jump is
  judged like any other hold.
- A clip that's cut is named and shared like any other version of it. A copy never takes the name of a
  timeline that was left out.
- In choosing which try to refuse, one that's all protected can get as short as it is. One with a text
  that's too short and all protected has no length at all, so it comes last.
- A report lists texts in the order that they had in the input.

### Smoothing drifts
- A drift is a `linear` move that would be quiet if it covered its whole distance in its kept frames,
  before retiming, even if shortening then makes it fast. Each appearance of a clip is judged by itself,
  in each try.
- It runs through a cut that's between its keyframes, takes neither, and has a frame of its timeline on
  both sides. It gets no keyframe or hold there, and the cut is still an event.
- If another cut takes one of its keyframes, it runs straight from or to the keyframe that that cut adds.
- Protected frames that are kept show what they did. So a drift gets a keyframe at the nearest protected
  edge on each side of the cut, even if that's at the cut, and makes up the distance between those.
- If that part wouldn't be a drift itself, or has no frames, the cut isn't smoothed. A report doesn't
  mention the jump.
- Those keyframes belong to the cut, so a report doesn't count them as added at protected edges.
