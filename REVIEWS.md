# Reviews
Bugs 1 to 4 are fixed. The owner has settled each question below as the program behaves, and README.md and
NOTES.md have those rules.

## 2027-01-09, after `--smooth`
Two bugs, both in how time is shared when texts overlap. Nothing broke the exact length, a protected
passage, a text's minimum or the order of keyframes, and nothing panicked.

**Tried**
- 60,000 random animations with nested clips, scenes and `--smooth`, against a separate reader, player
  and solver: values after a cut, drifts, protected frames, shortest lengths and which try is taken.
- 80,000 with up to three texts, looking for frames that could move to a passage that deserves them.
- Files cut short or altered, odd names, lengths and JSON, outputs that are links to the input, full
  and closed outputs, piping the program into itself, and fitting a result again.
- 100,000 nested timelines, 60,000 clips, 5,000 appearances and 1.3 million keyframes. Each took under 2 s.

### Bug 1: a move is hurried while a quiet passage has frames to give, and a scene goes for it
Pack this, and `fit` it to `10s`:

    {"fps": 25, "timelines": [{"name": "ad", "frames": 300,
      "tracks": [{"layer": "can", "property": "x", "keyframes": [
        {"frame": 0, "value": 0}, {"frame": 50, "value": 100}]}],
      "texts": [
        {"layer": "a", "words": "Offer", "start": 0, "end": 175, "minimum": 175},
        {"layer": "b", "words": "Terms", "start": 150, "end": 300, "minimum": 150},
        {"layer": "c", "words": "New", "start": 0, "end": 50, "minimum": 10}]}]}

**Right answer.** The move at 0-50 keeps its 50 frames, and the quiet 50-150 gets 50. NOTES.md says that
"busy passages speed up only if the quiet ones can't give enough". The program gives that timing if the
text "New" is taken out, and it leaves "New" five times its minimum.

**What it did.** The move got 33 frames and the quiet passage 67, and the report said "The quiet passages
weren't enough". This isn't the accepted choice of hurrying before lengthening an overlap, since 150-175
grows to 75 frames either way.

With `"optional": [{"name": "end", "start": 275, "end": 300}]` added, that scene is dropped, and the move
is still hurried, to 34 frames. Without "New", the scene stays and nothing is hurried.

### Bug 2: a passage is crushed to one frame, while its neighbour keeps time that no text needs
Pack this, and `fit` it to `251`:

    {"fps": 25, "timelines": [{"name": "ad", "frames": 400, "texts": [
      {"layer": "a", "words": "Offer", "start": 100, "end": 300, "minimum": 100},
      {"layer": "b", "words": "Terms", "start": 200, "end": 400, "minimum": 200}]}]}

**Right answer.** "Terms" takes 200 frames, and the quiet 0-100 and 100-200 share the other 51 as 26 and 25.
NOTES.md says "Quiet passages change in proportion to their lengths. What a text can't give is shared by
the rest." "Offer" then has 125 frames, more than it needs. The program gives that timing if the minimum
of "Offer" is 0, and shares as evenly if the advertisement is mirrored, with "Terms" at 0-200.

**What it did.** 0-100 got 1 frame and 100-200 got 50, which leaves "Offer" 50 over its minimum.

It's worse with moves. Add a track of `x` with 0, 100 and 0 at frames 0, 100 and 200, and fit to `12s`.
Two like moves of four seconds get 1 frame and 99. With the minimum of "Offer" at 0, they get 50 each.

### For the owner to decide
These are gaps that README.md or NOTES.md names. The race on the output's name, and the slowness with very
many texts or scenes, are accepted already, and weren't tried again.
- **Should the report say when `--smooth` leaves a jump?** This goes with the open question in NOTES.md.
  Take the ticket's drift, 30% over 750 frames at 25 a second, protect 250-290 and 470-500, and drop 300-460.
  It still jerks 6.4% at the cut, and the report doesn't say so.
- **May a smoothed drift lurch beside protected passages?** Protect 250-280 and 480-500 in that example,
  and fit to `6s`. It's smoothed, since it's judged before retiming, but covers 8% in the 8 frames between
  them. That's 25 times its speed in those passages, and five times the limit for quiet.
- **Does a needless hold matter?** An opacity that's held at 0, at 100 from frame 50 and at 0 from 100
  gets a hold at 49 when 50-100 is dropped, though every frame left shows 0. That follows the rule for
  jumps, but adds a frame to the shortest length, so 2 frames is refused.

## 2027-01-09, a second look
Two more bugs, numbered on from the last review's, which aren't fixed yet. Nothing panicked, and no
report or refusal said anything false.

**Tried**
- 40,000 random animations with nested, unused and awkwardly named clips, `--keep`, `--drop` and `--smooth`.
  Checked the report's rows and the names of copies against the saved file, asked for each length that a
  refusal offers and for one frame less, and fitted each result again at its own length.
- 40,000 lengthened with texts that may be short of their minimums, against a separate solver. Only those
  with overlapping texts went wrong.
- 30,000 with a clip that plays several times in a row, looking for needless copies.
- 15,000 with extreme values, frame rates and lengths, in exact arithmetic: protected frames after both a
  cut and a retiming, and the path of a move that gets keyframes at protected edges.
- Options in each position, eight runs saving to one name, outputs that are folders, pipes and devices,
  and JSON with odd numbers, eases, escapes and repeated names.
- 450,000 keyframes with 20 scenes, 1,500 appearances of a clip of 6,000 keyframes, clips nested three to a
  level and 60 deep, and 5,000 drifts through 200 cuts. Each took under 2 s.

### Bug 3: making an advertisement longer crushes a move to one frame, or drops a scene
Pack this, and `fit` it to `12s`, which is four seconds more than it has:

    {"fps": 25, "timelines": [{"name": "ad", "frames": 200,
      "tracks": [{"layer": "can", "property": "x", "keyframes": [
        {"frame": 0, "value": 0}, {"frame": 50, "value": 100}]}],
      "texts": [
        {"layer": "a", "words": "Offer", "start": 50, "end": 150, "minimum": 200},
        {"layer": "b", "words": "Terms", "start": 100, "end": 200, "minimum": 200}]}]}

**Right answer.** The 100 new frames go to the quiet 100-150, where both texts are up. Each then has its
200, and no other passage changes. SPEC.md has the added time shared among quiet passages, and NOTES.md
has busy ones speed up only "when shortening", and "only if the quiet ones can't give enough".

**What it did.** The two-second move got 1 frame, the quiet passages got 99, 101 and 99, and the report
said "The quiet passages weren't enough". With `"optional": [{"name": "pour", "start": 0, "end": 50}]`
added, that scene is dropped unasked, to make the advertisement longer.

This is near the accepted choice of hurrying before lengthening an overlap, but NOTES.md gives that for
shortening. Here nothing has to get shorter, and the overlap is doubled all the same.

It takes overlapping texts that are short of their minimums, and a cut can leave sound ones so. Make the
advertisement 350 frames, end the texts at 300 and 350, and `--drop` a scene at 125-275. At `12s`, the move
gets 1 frame again.

### Bug 4: a clip is copied for an odd frame that could have gone elsewhere
This one is minor. Pack this, and `fit` it to `15s`:

    {"fps": 25, "timelines": [
      {"name": "ad", "frames": 300,
       "tracks": [{"layer": "sky", "property": "x", "keyframes": [
         {"frame": 175, "value": 0}, {"frame": 200, "value": 1}]}],
       "clips": [{"layer": "a", "clip": "logo", "start": 0}, {"layer": "b", "clip": "logo", "start": 50},
         {"layer": "c", "clip": "logo", "start": 100}]},
      {"name": "logo", "frames": 50}]}

**Right answer.** One `logo`. The exact shares are 62.5 for each logo, 31.25 for each of 150-175 and 175-200,
and 125 for the rest. So 62, 62, 62, 32, 32 and 125 make the length, with each under a frame from its share.
NOTES.md says that like passages "are rounded alike if the odd frames can go elsewhere, to save a copy",
and no event divides these. The program does save one `logo` if the keyframe at 175 is at 174.

**What it did.** The passages got 63, 62, 62, 31, 31 and 126, and `logo` was copied to `logo~2`.

### For the owner to decide
- **Should the tail of a dropped scene's text keep its whole minimum?** At 25 a second, take a text at 50-205
  that needs 75 frames and fades out over 200-205, and drop a scene at 50-200. The five frames of fade are
  slowed to 75, so half of a six-second cut-down is the dropped scene's words fading away. That follows the
  rules, and the report shows it, but a try that slows a move so much still counts as unhurried.
