# Notes

## Open questions about the spec
- **What is the format?** The spec gives no layout, so this project defines one.
- **May a busy passage change?** The spec shares time among quiet passages, but they seldom hold the
  24 seconds that lie between a 30 and a 6. So busy, unprotected passages change too, but only when
  the quiet ones can't do the job alone. The report says when that happened.
- **Whose order is kept?** That of all keyframes in the whole picture, and not only within a track.
  Two that were on different frames never land on the same one. This can refuse a very short length
  that a looser reading would allow.
- **When is text visible?** For the span of frames that the file states for it. Opacity isn't looked
  at, so a fade counts as reading time unless the span leaves it out.
- **What if a move is only partly protected?** Stretching it would change the protected part's speed,
  so it gets new keyframes at the passage's edges. Its path stays the same, to half a thousandth.

## Rules that must always hold
1. I get exactly the number of frames that I asked for.
2. A protected passage plays at the speed that it had, and so does everything else on screen then.
3. Every text stays up for at least its stated minimum, each time that it appears.
4. My keyframes keep their values and their order, and those that were together stay together.
5. Retiming one appearance of a clip never spoils another, and those that are timed alike share a clip.
6. A length is refused only if it's impossible, and then I'm told which passages are in the way.
7. My original is never overwritten, and a refusal writes nothing.
