# retime

`retime` changes the length of an animated advertisement. It's for motion designers who have made one
version, and are asked for the same thing at six, fifteen and thirty seconds.

It adds or removes time where little is happening. A logo move that you've protected keeps its speed, and
each text stays up long enough to be read. It can also drop scenes that you've marked as optional. The result
has exactly the length that you asked for, and a report shows each adjustment.

## An example
[examples/sale.json](examples/sale.json) is ten seconds long. The first second is protected for a logo, a can
slides in at three seconds, and then a text appears that takes 75 frames to read.

    {"fps": 25, "timelines": [
      {"name": "sale", "frames": 250,
       "tracks": [{"layer": "can", "property": "x", "keyframes": [
         {"frame": 75, "value": 0}, {"frame": 100, "value": 50}]}],
       "texts": [{"layer": "offer", "words": "Half price", "start": 100, "end": 225, "minimum": 75}],
       "protected": [{"name": "logo spin", "start": 0, "end": 25}]}]}

Build the program, `pack` the JSON into an animation file, and `fit` that to six seconds:

    stet build -o tmp/retime
    tmp/retime pack examples/sale.json tmp/sale.anim
    tmp/retime fit tmp/sale.anim 6s tmp/sale-6.anim

The last command saves tmp/sale-6.anim, and prints this report:

    250 frames (10s) -> 150 frames (6s)

    Adjusted passages
      was      now      frames     change  pace
      25-75    25-42    50 -> 17   -33     quiet
      100-225  67-142   125 -> 75  -50     quiet
      225-250  142-150  25 -> 8    -17     quiet

    Protected passages
      was   now   frames    timeline  name
      0-25  0-25  25 -> 25  sale      logo spin

    Texts
      was      now     frames     minimum  timeline  words
      100-225  67-142  125 -> 75  75       sale      Half price

    Timelines
      name  frames      now plays at  what happened
      sale  250 -> 150  0             rewritten

The logo and the can keep their speed, and the text gets just its minimum. The two pauses share what's left.
A span like `25-75` is in the main timeline's frames, and doesn't include its end.

If you ask for `4s` instead, nothing is saved. You're told the shortest possible length, and what takes it up:

    retime: can't make 100 frames (4s): the shortest possible is 103 frames (4.12s).
    Protected passages take 25 frames:
      0-25  protected "logo spin" in sale
    Reading time takes 75 frames:
      100-225  text "Half price" in sale, which needs 75 frames
    Keeping keyframes and other events in order takes 3 frames:
      25-100   2 passages of at least one frame
      225-250  1 passage of at least one frame

## Commands
- `retime fit INPUT LENGTH OUTPUT` saves a retimed copy of an animation file. The length is in seconds, as in
  `30s`, or in frames, as in `180`. If the output is `/dev/stdout`, the report goes to standard error.
- `retime pack JSON OUTPUT` makes an animation file from JSON.
- `retime unpack INPUT` prints an animation file as JSON.

The exit code is 1 for an impossible length, 2 for a bad argument or input, and 3 if output couldn't
be written. A closed pipe, as with `| head`, ends it quietly with 141.

[FORMAT.md](FORMAT.md) describes the file, whose JSON has the same parts. A timeline can play another as a
*clip*, as in [examples/lemonade.json](examples/lemonade.json), whose six-second report is
[test/lemonade-6s.txt](test/lemonade-6s.txt). A clip that plays several times is copied only if its appearances
come out differently.

The time that `fit` takes grows with the number of texts that are up at once. At 65,535 frames, a
hundred take a fraction of a second, but tens of thousands take minutes. Twenty thousand that follow one
another, each overlapping the next, can take a few seconds near their shortest length.

## How time is shared
`fit` divides the advertisement into *passages*, which run from one event to the next. An *event* is a
keyframe, or either end of a clip, a text or a protected span, at any depth, or of a scene, kept or dropped.
Every passage keeps at least one frame, so events stay in order. A passage has one of three *paces*:
- A *protected* passage is in a span that you've marked, and keeps its length.
- A *busy* passage has a fast move in it. That's one that averages more, in a second, than 5% of the picture
  in x or y, 10% of scale or opacity, or 10 degrees.
- Any other passage is *quiet*.

Quiet passages grow or shrink in proportion to their lengths, and what a text can't give is shared by the
rest. If they can't give enough, busy passages are *hurried*, which means that they get fewer frames and play
faster. [NOTES.md](NOTES.md) has the full rules.

### Rounding and copies
A passage's *exact share* is the length that it would get if frames could be divided, such as 62.5.
*Like passages* are those of the same length and pace. They may be appearances of one clip, so a frame's
difference can cost a copy. They get the same length if some way of rounding each exact share up or down
keeps all like passages together. A text's minimum comes first, which sets these limits:
- A text that needs more than its share can hold like passages apart. The others are then rounded alike
  only among those that share the same frames, such as the ones under one text.
- A text isn't rounded up past its minimum while a hurried move could have that frame.
- Where one text is going as another comes, and both are at or near their minimums, frames aren't traded
  across their ends to work out the exact shares, so a way can be missed.
- The search gives up after 1,000 roundings that the texts rule out. Without texts it misses none.

## Dropping scenes
A *cut-down* is a version with whole scenes dropped, and a *cut* is the place where one was. List the scenes
that may go after `"timelines"`, in the order in which they should go. [FORMAT.md](FORMAT.md) says where they
may be. [examples/spot.json](examples/spot.json) has these two:

    "optional": [{"name": "story", "start": 50, "end": 175}, {"name": "opening", "start": 0, "end": 50}]

`fit` can choose among them, or you can tell it which to keep and which to drop.

    tmp/retime pack examples/spot.json tmp/spot.anim
    tmp/retime fit tmp/spot.anim 6s tmp/six.anim                    # drops the story
    tmp/retime fit tmp/spot.anim 6s tmp/six.anim --keep story       # drops the opening instead
    tmp/retime fit tmp/spot.anim 13s tmp/late.anim --drop opening   # both options can be repeated

Of the scenes that you don't name, `fit` tries dropping none, then the first, then the first two, and so
on. Each of those is a *try*. It takes the first try that hurries no passage, or else the last that reaches
the length. If none does, it refuses the one that can get shortest, and names the scenes that it dropped.

A scene's frames come out of the clips that play in it too, at every depth. A text that's cut keeps its
whole minimum, and a track whose value differs across a cut is held for a frame and then jumps. Kept scenes
are saved with their new spans, so a cut-down can be cut again. Old spans in reports and refusals are always
the input's.

Mark a scene so that it covers its texts' fades. A text that outlasts a dropped scene, even by a few frames
of fade-out, keeps its whole minimum, and those frames are slowed to fill it.

Each try cuts the whole animation afresh. At 65,535 frames and 100,000 keyframes, going through a hundred
scenes takes under two seconds, and a thousand take over half a minute.

### Smoothing drifts
With `--smooth`, a slow drift carries on across a cut, a little faster, and doesn't jump.

    tmp/retime fit tmp/spot.anim 6s tmp/six.anim --smooth           # the sky doesn't jerk at the cut

A drift is a `linear` move, at any depth, that would still be quiet if it covered its whole distance in
just its kept frames. It gets no keyframes at a cut that falls between its own two. Other eases, faster
moves, a cut that takes one of the move's keyframes and a cut at either end of a timeline are cut as
usual. Each try is judged with its drifts smoothed. If no scene goes, the option changes nothing.

A drift still keeps its speed during a protected passage. It gets a keyframe at that passage's edge, and
makes up the distance in the unprotected frames around the cut. If it wouldn't be quiet there, it jumps.

## What's proved, and what's only tested
The compiler proves some things about this program for every possible input. Others have only been tested,
on examples and on many made-up advertisements. In short:

- **It's checked on every run** that the result has your length, that protected passages are as long as they
  were, and that each text has its minimum. If a check fails, nothing is saved.
- **It's proved** that a saved file is your advertisement, retimed, less only scenes that you allowed to go.
  The keyframes on the frames that remain keep their values and their order. A protected frame that remains
  shows the values that it did, to a thousandth.
- **It's proved** that `fit` saves only after finding that the output isn't your input. If you have no optional
  scenes, it's also proved that a length is called impossible only if it is.
- **It's only tested** that a possible length always gets a result, and that the result is a good one. That
  covers which passages give or get time, how many scenes go, how drifts are smoothed and when a clip is
  copied. The report and the wording of a refusal are only tested too.

So you can rely on a saved file for its length, its protected moves and its reading time, but watch it to see
whether you like its pacing.

### In detail
The main claims are on `fit` in src/main.stet, and are about the bytes that it reads and saves. Their
terms are in player.stet, curves.stet, pacing.stet, promises.stet and editing.stet, which restate
FORMAT.md and the rules apart from the code. That those say the right thing is for a reader to judge,
with the help of harms.stet, which proves what they rule out. A *timing* says where each event lands.

**Two things are checked on every run of `fit`,** which stops without saving if a check fails. It's proved
that neither check can be skipped.
- The new timing has the exact length, keeps every event in order, leaves each protected passage as
  long as it was, and gives each text its minimum.
- The finished animation is well formed and has that length. In it, each text that appears has its
  minimum, and each protected passage is as long as it was.

**This is proved of a saved file,** given that those checks passed.
- It reads back as the animation that was checked. That has the input's frame rate, and the length
  that was asked for, with seconds read at that rate.
- It's the input with some scenes cut out, if any, and the rest retimed. The next two lists take those
  steps in turn.

**This is proved of the cut.**
- The scenes that go are those given to `--drop` and the first few of the rest. One given to `--keep`
  never does. If no scene goes, this step changes nothing.
- Just the frames outside those scenes remain, in order, at every depth. A clip, a text or a protected
  span goes only if it has no frame left, and a text keeps its minimum.
- A keyframe on a frame that remains stays there, with its value.
- Each frame that remains shows what it did, to half a thousandth, unless `--smooth` is given and it's an
  unprotected frame of a drift that runs through a cut. What those frames show is only tested.

The proofs let a track that loses frames gain any number of keyframes, change its eases, and lose a
keyframe at its timeline's very end, so long as its frames show those values. The lists below take such a
track as the cut left it. That it has the right keyframes, with a hold before each jump, is only tested.

**This is proved of the retiming,** compared with what the cut left.
- Each appearance of each clip, at any depth, follows the same timing, whether or not it got a copy.
  None is lost or added, and nor is a track, a text or a protected passage.
- Every keyframe keeps its value. No two in the whole picture change order, meet or part. An ease
  changes only if its move is partly protected, and keyframes are added only at protected edges.
- At each protected frame, the same tracks are on screen, with the same values to half a thousandth.
- Each appearance of a text keeps its words, and has its minimum.
- Kept scenes are saved in their order, and their edges follow the timing.

**This is proved of a refusal.**
- A length is called impossible only if, in every try, no timing of what the cut left could keep the order
  of events, the protected frames and the texts' minimums. A needless keyframe from a cut can cost a
  frame, so for a cut-down it's only tested that the length is really out of reach.
- A refusal saves nothing.
- It describes one of the tries. The shortest length that it gives is exactly that try's, though it may be
  more than a file can hold. Its parts add up, and the texts that it names are enough to rule out less.
- If it says that a text is too short and all protected, or that every frame is protected, that's so.
- Putting these facts into words, and into the input's frame numbers, is only tested.

**These are proved too.**
- A file is saved only after a check has found that it isn't the file that was read. That doesn't cover
  another program swapping the files between the check and the save.
- `fit` prints to standard output only after a check has found that the animation isn't going there.
- Sharing frames among passages hands out exactly as many as it was given.

**The rest is only tested.**
- A valid file is accepted, and a possible length always gets a result. The proofs don't rule out a panic,
  such as from a failed check. Small animations are compared with a search of every timing.
- The right timing is chosen. That covers what counts as quiet, how evenly time is shared, that busy passages
  change only when they must, and that shortening lengthens a passage only between overlapping texts.
  Generated timings are searched for frames that could pass to a passage that deserves them more.
- Asking for more time hurries no move that it needn't, and like passages are rounded alike. The first is
  compared with a slow model, and the second with every rounding, under at most one text.
- The right try is taken or refused, so no scene goes needlessly. The choice is compared with retiming each.
- A drift is smoothed wherever it should be, and runs straight, and other tracks get the same keyframes as
  without `--smooth`. Generated animations are compared with a slow model.
- A protected frame is within half a thousandth of the input's after both a cut and a retiming. The proofs
  allow half a thousandth for each.
- Badly marked scenes are refused, saved ones are well marked, and a clip that only played in dropped scenes
  is left out.
- A move that gets keyframes at protected edges takes its old path outside the protected frames too.
- A refusal lists the right passages as taking one frame each. Only their number is proved.
- Clips that are timed alike share a copy, copies get the right names, and unused timelines are kept as they are.
- The report is true. It's compared with what a separate player sees in generated animations.
- The bytes are laid out as FORMAT.md says, a damaged file is refused, and `pack` and `unpack` work.
- The output is whole or missing after a crash, a power loss or a failing disk.
