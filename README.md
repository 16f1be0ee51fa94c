# retime

Changes the length of a binary keyframe animation. It shares the added or removed time among the
quiet passages, keeps protected passages at their speed and text up for its minimum, and copies a
reused clip only if its appearances come out differently. For a cut-down, it drops the scenes that
you've marked as optional.

Build it with `stet build -o tmp/retime`, and try it on the 15-second example:

    tmp/retime pack examples/lemonade.json tmp/ad.anim    # make an animation file from JSON
    tmp/retime fit tmp/ad.anim 30s tmp/ad-30.anim         # a length in seconds
    tmp/retime fit tmp/ad.anim 180 tmp/ad-6.anim          # or in frames
    tmp/retime unpack tmp/ad-6.anim                       # print it as JSON
    tmp/retime fit tmp/ad.anim 4s tmp/ad-4.anim           # refused: it needs 157 frames

`fit` prints a report of each adjusted passage, protected passage, text and timeline, such as
[this one](test/lemonade-6s.txt). A span like `24-60` is in the main timeline's frames, and doesn't
include its end. A length that's too short is refused with the shortest possible one, and the passages
that take it up. If the output is `/dev/stdout`, the report goes to standard error.

The exit code is 1 for an impossible length, 2 for a bad argument or input, and 3 if output couldn't
be written. A closed pipe, as with `| head`, ends it quietly with 141. [FORMAT.md](FORMAT.md) describes
the file, whose JSON has the same parts. [NOTES.md](NOTES.md) says what counts as quiet, and how time
is shared.

The time that `fit` takes grows with the number of texts that are up at once. At 65,535 frames, a
hundred take a fraction of a second, but tens of thousands take minutes. Twenty thousand that follow one
another, each overlapping the next, can take a few seconds near their shortest length.

## Rounding and copies
Passages of the same length and pace may be appearances of one clip, so a frame's difference can cost a
copy. They get the same length if some way of rounding each exact share up or down parts no such
passages. A text's minimum comes first, which sets these limits:
- A text that needs more than its share can hold like passages apart. The others are then rounded alike
  only among those that share the same frames, such as the ones under one text.
- A text isn't rounded up past its minimum while a hurried move could have that frame.
- Where one text is going as another comes, and both are at or near their minimums, frames aren't traded
  across their ends to work out the exact shares, so a way can be missed.
- The search gives up after 1,000 roundings that the texts rule out. Without texts it misses none.

## Dropping scenes
List the scenes that may go after `"timelines"`, in the order in which they should go.
[FORMAT.md](FORMAT.md) says where they may be.

    "optional": [{"name": "story", "start": 50, "end": 175}, {"name": "opening", "start": 0, "end": 50}]

    tmp/retime pack examples/spot.json tmp/spot.anim
    tmp/retime fit tmp/spot.anim 6s tmp/six.anim                    # drops the story
    tmp/retime fit tmp/spot.anim 6s tmp/six.anim --keep story       # drops the opening instead
    tmp/retime fit tmp/spot.anim 13s tmp/late.anim --drop opening   # both options can be repeated

Of the scenes that you don't name, `fit` tries dropping none, then the first, then the first two, and so
on. It takes the first try that shortens no busy passage, or else the last that reaches the length. If
none does, it refuses the one that can get shortest, and names the scenes that it dropped.

A scene's frames come out at every depth. A text that's cut keeps its whole minimum, and a track whose
value differs across a cut is held for a frame and then jumps. Kept scenes are saved with their new
spans, so a cut-down can be cut again. Old spans in reports and refusals are always the input's.

Mark a scene so that it covers its texts' fades. A text that outlasts a dropped scene, even by a few frames
of fade-out, keeps its whole minimum, and those frames are slowed to fill it.

Each try cuts the whole animation afresh. At 65,535 frames and 100,000 keyframes, going through a hundred
scenes takes under two seconds, and a thousand take over half a minute.

### Smoothing drifts
With `--smooth`, a slow drift carries on across a cut, a little faster, and doesn't jump.

    tmp/retime fit tmp/spot.anim 6s tmp/six.anim --smooth           # the sky doesn't jerk at the cut

A drift is a `linear` move, at any depth, that would still be quiet if it covered its whole distance in
just its kept frames. It gets no keyframes at a cut that falls between its own two. Other eases, faster
moves, a cut that takes one of the move's keyframes and a cut at either end of a timeline are cut as
usual. Each try is judged with its drifts smoothed. If no scene goes, the option changes nothing.

A drift still keeps its speed during a protected passage. It gets a keyframe at that passage's edge, and
makes up the distance in the unprotected frames around the cut. If it wouldn't be quiet there, it jumps.

## How sure it is
The main claims are on `fit` in src/main.stet, and are about the bytes that it reads and saves. Their
terms are in player.stet, curves.stet, pacing.stet, promises.stet and editing.stet, which restate
FORMAT.md and the rules apart from the code. That those say the right thing is for a reader to judge,
with the help of harms.stet, which proves what they rule out.

**Checked on every run of `fit`,** which stops without saving if a check fails. It's proved that neither
check can be skipped.
- The new timing has the exact length, keeps every event in order, leaves each protected passage as
  long as it was, and gives each text its minimum.
- The finished animation is well formed and has that length. In it, each text that appears has its
  minimum, and each protected passage is as long as it was.

**Proved of a saved file,** given that those checks passed
- It reads back as the animation that was checked. That has the input's frame rate, and the length
  that was asked for, with seconds read at that rate.
- It's the input with some scenes cut out, if any, and the rest retimed. The next two lists take those
  steps in turn.

**Proved of the cut**
- The scenes that go are those given to `--drop` and the first few of the rest. One given to `--keep`
  never does. If no scene goes, this step changes nothing.
- Just the frames outside those scenes remain, in order, at every depth. A clip, a text or a protected
  span goes only if it has no frame left, and a text keeps its minimum.
- A keyframe on a frame that remains stays there, with its value.
- Each frame that remains shows what it did, to half a thousandth, unless `--smooth` is given and it's an
  unprotected frame of a drift that runs through a cut. What those frames show is only tested.

The proofs let a track that loses frames gain any number of keyframes, change its eases, and lose a
keyframe at its timeline's very end, so long as its frames show those values. The lists below take such a
track as the cut left it. That it has the right keyframes, with a hold before each jump, is only tested.

**Proved of the retiming,** compared with what the cut left
- Each appearance of each clip, at any depth, follows the same timing, whether or not it got a copy.
  None is lost or added, and nor is a track, a text or a protected passage.
- Every keyframe keeps its value. No two in the whole picture change order, meet or part. An ease
  changes only if its move is partly protected, and keyframes are added only at protected edges.
- At each protected frame, the same tracks are on screen, with the same values to half a thousandth.
- Each appearance of a text keeps its words, and has its minimum.
- Kept scenes are saved in their order, and their edges follow the timing.

**Proved of a refusal**
- A length is called impossible only if, in every try, no timing of what the cut left could keep the order
  of events, the protected frames and the texts' minimums. A needless keyframe from a cut can cost a
  frame, so for a cut-down it's only tested that the length is really out of reach.
- A refusal saves nothing.
- It describes one of the tries. The shortest length that it gives is exactly that try's, though it may be
  more than a file can hold. Its parts add up, and the texts that it names are enough to rule out less.
- If it says that a text is too short and all protected, or that every frame is protected, that's so.
- Putting these facts into words, and into the input's frame numbers, is only tested.

**Also proved**
- A file is saved only after a check has found that it isn't the file that was read. That doesn't cover
  another program swapping the files between the check and the save.
- `fit` prints to standard output only after a check has found that the animation isn't going there.
- Sharing frames among passages hands out exactly as many as it was given.

**Only tested**
- That a valid file is accepted, and that a possible length always gets a result. The proofs don't rule
  out a panic, such as from a failed check. Small animations are compared with a search of every timing.
- Which timing is chosen: what counts as quiet, how evenly time is shared, that busy passages change
  only when they must, and that shortening lengthens a passage only between overlapping texts.
  Generated timings are searched for frames that could pass to a passage that deserves them more.
- That asking for more time hurries no move that it needn't, and that like passages are rounded alike.
  The first is compared with a slow model, and the second with every rounding, under at most one text.
- Which try is taken or refused, and so that no scene goes needlessly. It's compared with retiming each.
- That a drift is smoothed wherever it should be, and runs straight, and that other tracks get the same
  keyframes as without `--smooth`. Generated animations are compared with a slow model.
- That a protected frame is within half a thousandth of the input's after both a cut and a retiming.
  The proofs allow half a thousandth for each.
- That badly marked scenes are refused, that saved ones are well marked, and that a clip which only
  played in dropped scenes is left out.
- That a move which gets keyframes at protected edges takes its old path outside the protected frames too.
- Which passages a refusal lists as taking one frame each. Only their number is proved.
- That clips which are timed alike share a copy, what copies are named, and that unused ones are kept.
- The report, which is compared with what a separate player sees in generated animations.
- That the bytes are laid out as FORMAT.md says, that a damaged file is refused, and `pack` and `unpack`.
- The output is whole or missing after a crash, a power loss or a failing disk.
