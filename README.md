# retime

Changes the length of a binary keyframe animation. It shares the added or removed time among the
quiet passages, keeps protected passages at their speed and text up for its minimum, and copies a
reused clip only if its appearances come out differently.

Build it with `stet build -o tmp/retime`, and try it on the 15-second example:

    tmp/retime pack examples/lemonade.json tmp/ad.anim    # make an animation file from JSON
    tmp/retime fit tmp/ad.anim 30s tmp/ad-30.anim         # a length in seconds
    tmp/retime fit tmp/ad.anim 180 tmp/ad-6.anim          # or in frames
    tmp/retime unpack tmp/ad-6.anim                       # print it as JSON
    tmp/retime fit tmp/ad.anim 4s tmp/ad-4.anim           # refused: it needs 157 frames

`fit` prints a report of each adjusted passage, protected passage, text and timeline, such as
[this one](test/lemonade-6s.txt). A span like `24-60` is in the main timeline's frames, and doesn't
include its end. A refusal gives the shortest possible length, and the passages that take it up.

The exit code is 1 for an impossible length, 2 for a bad argument or input, and 3 if output couldn't
be written. [FORMAT.md](FORMAT.md) describes the file, whose JSON has the same parts.
[NOTES.md](NOTES.md) says what counts as quiet, and how time is shared.

## How sure it is
**Proved**
- Given the passages and texts that were found, a length is refused only if no timing could keep the
  protected passages' lengths, the texts' minimums and the order of events. Finding them is only tested.
- `fit` saves only an animation whose main timeline has the requested number of frames, so a refusal
  saves nothing. That rests on a check below. Reading "15s" as frames is only tested.
- A file is saved only just after a check has found that it isn't the input.
- Sharing frames among passages hands out exactly as many as it was given.

**Checked on every run,** which stops without saving if a check fails
- The new timing has the exact length, keeps every event in order, leaves each protected passage as
  long as it was, and gives each text its minimum.
- The finished animation is well formed and has that length. In it, each text that appears has its
  minimum, and each protected passage is as long as it was.

**Only tested**
- A possible length always gets a timing, and busy passages change only when they must. Both are
  compared with a search of every timing of small animations.
- Each protected frame shows the same picture as before, keyframes keep their values and their order
  across clips, and no two copies of a clip are the same. A separate player checks these on generated
  animations.
- What counts as quiet, how evenly time is shared, which passages a refusal names, the report, and
  reading and writing the format.
- The output is whole or missing after a crash, a power loss or a failing disk.
