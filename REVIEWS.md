# Reviews

## 2027-01-09, after `--smooth`
Two bugs, both in how time is shared when texts overlap. Nothing broke the exact length, a protected
passage, a text's minimum or the order of keyframes, and nothing panicked.

**Tried**
- 60,000 random animations with nested clips, scenes and `--smooth`, against a separate reader, player
  and solver: values after a cut, drifts, protected frames, shortest lengths and which try is taken.
- 80,000 with up to three texts, looking for frames that could move to a passage that deserves them.
- Files cut short or altered, odd names, lengths and JSON, outputs that are links to the input, full
  and closed outputs, piping the program into itself, and fitting a result again.
- 100,000 nested timelines, 60,000 clips, 5,000 appearances and 1.3 million keyframes. Each took under 2 s.

### Bug 1: a move is hurried while a quiet passage has frames to give, and a scene goes for it
Pack this, and `fit` it to `10s`:

    {"fps": 25, "timelines": [{"name": "ad", "frames": 300,
      "tracks": [{"layer": "can", "property": "x", "keyframes": [
        {"frame": 0, "value": 0}, {"frame": 50, "value": 100}]}],
      "texts": [
        {"layer": "a", "words": "Offer", "start": 0, "end": 175, "minimum": 175},
        {"layer": "b", "words": "Terms", "start": 150, "end": 300, "minimum": 150},
        {"layer": "c", "words": "New", "start": 0, "end": 50, "minimum": 10}]}]}

**Right answer.** The move at 0-50 keeps its 50 frames, and the quiet 50-150 gets 50. NOTES.md says that
"busy passages speed up only if the quiet ones can't give enough". The program gives that timing if the
text "New" is taken out, and it leaves "New" five times its minimum.

**What it did.** The move got 33 frames and the quiet passage 67, and the report said "The quiet passages
weren't enough". This isn't the accepted choice of hurrying before lengthening an overlap, since 150-175
grows to 75 frames either way.

With `"optional": [{"name": "end", "start": 275, "end": 300}]` added, that scene is dropped, and the move
is still hurried, to 34 frames. Without "New", the scene stays and nothing is hurried.

### Bug 2: a passage is crushed to one frame, while its neighbour keeps time that no text needs
Pack this, and `fit` it to `251`:

    {"fps": 25, "timelines": [{"name": "ad", "frames": 400, "texts": [
      {"layer": "a", "words": "Offer", "start": 100, "end": 300, "minimum": 100},
      {"layer": "b", "words": "Terms", "start": 200, "end": 400, "minimum": 200}]}]}

**Right answer.** "Terms" takes 200 frames, and the quiet 0-100 and 100-200 share the other 51 as 26 and 25.
NOTES.md says "Quiet passages change in proportion to their lengths. What a text can't give is shared by
the rest." "Offer" then has 125 frames, more than it needs. The program gives that timing if the minimum
of "Offer" is 0, and shares as evenly if the advertisement is mirrored, with "Terms" at 0-200.

**What it did.** 0-100 got 1 frame and 100-200 got 50, which leaves "Offer" 50 over its minimum.

It's worse with moves. Add a track of `x` with 0, 100 and 0 at frames 0, 100 and 200, and fit to `12s`.
Two like moves of four seconds get 1 frame and 99. With the minimum of "Offer" at 0, they get 50 each.

### For the owner to decide
These are gaps that README.md or NOTES.md names. The race on the output's name, and the slowness with very
many texts or scenes, are accepted already, and weren't tried again.
- **Should the report say when `--smooth` leaves a jump?** This goes with the open question in NOTES.md.
  Take the ticket's drift, 30% over 750 frames at 25 a second, protect 250-290 and 470-500, and drop 300-460.
  It still jerks 6.4% at the cut, and the report doesn't say so.
- **May a smoothed drift lurch beside protected passages?** Protect 250-280 and 480-500 in that example,
  and fit to `6s`. It's smoothed, since it's judged before retiming, but covers 8% in the 8 frames between
  them. That's 25 times its speed in those passages, and five times the limit for quiet.
- **Does a needless hold matter?** An opacity that's held at 0, at 100 from frame 50 and at 0 from 100
  gets a hold at 49 when 50-100 is dropped, though every frame left shows 0. That follows the rule for
  jumps, but adds a frame to the shortest length, so 2 frames is refused.
