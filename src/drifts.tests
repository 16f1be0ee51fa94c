import ./animation { Animation }
import ./cutdown { CutDown }
import ./document { Ease, Timeline }
import ./generators { made_up_with_drifts }
import ./retiming { retime }
import ./samples { cut_down, cut_keyframes, key, place, protect, scene, scenes_at, slide }
import ./viewer { frames_outside, play, value_at }

// What's left of a track in a timeline of 100 frames. At 10 frames a second, a move in x is quiet
// up to 0.5 a frame.
fn smoothed(
  track: Track,
  spans: [(Frame, Frame)],
  protected: [(Frame, Frame)] = [],
) -> List<Keyframe> {
  cuts = Cuts(100, scenes_at(spans))
  excerpt = cuts.excerpt(0, 100)
  is_protected = List.filled_by(100, at => protected.any(((start, end)) => start <= at < end))
  excerpt.keyframes(track.keyframes, Smoothing(10, is_protected, cuts).glides(track, excerpt))
}

fn is_cut_as_usual(
  track: Track,
  spans: [(Frame, Frame)],
  protected: [(Frame, Frame)] = [],
) -> Bool {
  smoothed(track, spans, protected) == cut_keyframes(track, spans)
}

const drift = slide([(0, 0), (100, 10)])

test "a drift runs straight through each of its cuts" {
  expect smoothed(drift, [(40, 60)]) == [key(0, 0), key(80, 10)]
  expect smoothed(drift, [(10, 20), (40, 50), (50, 60)]) == [key(0, 0), key(70, 10)]
}

test "a drift too slow to jump gets no keyframe at the cut either" {
  expect smoothed(slide([(0, 0), (100, 0.001)]), [(10, 20)]) == [key(0, 0), key(90, 0.001)]
}

test "a drift has to be quiet in just its kept frames, by its property's limit" {
  expect smoothed(slide([(0, 0), (100, -40)]), [(40, 60)]) == [key(0, 0), key(80, -40)]
  expect is_cut_as_usual(slide([(0, 0), (100, -40.001)]), [(40, 60)])
  expect is_cut_as_usual(slide([(0, 0), (100, -40)]), [(40, 60), (99, 100)])

  fade = Track { ..slide([(0, 0), (100, 80)]), property: :opacity }
  expect smoothed(fade, [(40, 60)]) == [key(0, 0), key(80, 80)]
}

test "no other ease is smoothed, even a bezier that's straight" {
  ease = each(Ease.hold, :ease_in, :ease_out, :ease_in_out, :bezier(1, 2))
  expect is_cut_as_usual(slide([(0, 0), (60, 3)], ease), [(40, 60)])
}

test "a drift's keyframes may be right beside the cut, but not in it" {
  expect smoothed(slide([(39, 0), (60, 0.5), (70, 50)]), [(40, 60)])
    == [key(39, 0), key(40, 0.5), key(50, 50)]
  expect is_cut_as_usual(slide([(40, 0), (100, 1)]), [(40, 60)])
  expect is_cut_as_usual(slide([(0, 0), (59, 1), (100, 2)]), [(40, 60)])
}

test "a cut at either end of a timeline isn't smoothed, but one between them is" {
  expect is_cut_as_usual(drift, [each((0, 10), (90, 100))])
  expect smoothed(drift, [(0, 10), (40, 60), (90, 100)]) == [key(0, 1), key(60, 9)]
}

test "a drift runs up to the jump at a cut that takes its keyframe" {
  expect smoothed(slide([(0, 0), (80, 8)]), [(20, 30), (70, 90)])
    == [key(0, 0), key(59, 6.9, :hold), key(60, 8)]
}

test "a drift makes up the distance between the nearest protected passages" {
  expect smoothed(drift, [(40, 60)], protected: [(0, 5), (10, 20), (90, 100)])
    == [key(0, 0), key(20, 2), key(70, 9), key(80, 10)]
}

test "a protected passage may touch the cut" {
  expect smoothed(drift, [(40, 60)], protected: [(30, 40)]) == [key(0, 0), key(40, 4), key(80, 10)]
  expect smoothed(drift, [(40, 60)], protected: [(60, 70)]) == [key(0, 0), key(40, 6), key(80, 10)]
}

test "a protected passage that's dropped, or outside the drift, makes no difference" {
  expect smoothed(slide([(10, 0), (90, 8)]), [(40, 60)], protected: [(0, 10), (40, 60), (90, 95)])
    == [key(10, 0), key(70, 8)]
}

test "a drift jumps if protected passages leave it too little room" {
  expect smoothed(drift, [(40, 60)], protected: [(0, 38), (63, 100)])
    == [key(0, 0), key(38, 3.8), key(43, 6.3), key(80, 10)]
  expect is_cut_as_usual(drift, [(40, 60)], protected: [(0, 38), (62, 100)])
  expect is_cut_as_usual(drift, [(40, 60)], protected: [(30, 40), (60, 70)])
}

test "a drift may have room at one cut and not at another" {
  expect smoothed(drift, [(20, 30), (70, 80)], protected: [(60, 70), (80, 90)])
    == [key(0, 0), key(50, 6), key(59, 6.9, :hold), key(60, 8), key(80, 10)]
}

test "a move that isn't a drift as a whole isn't smoothed in part" {
  expect is_cut_as_usual(slide([(0, 0), (100, 30)]), [(10, 11), (40, 90)], protected: [(30, 35)])
}

test "each appearance of a clip is smoothed by itself, around what's protected in any timeline" {
  sky = Timeline { name: "sky", frames: 100, tracks: [drift] }
  ad = Timeline {
    name: "ad",
    frames: 400,
    clips: [0, 100, 200, 300].map(start => place("sky", start)),
    protected: [protect("spin", 110, 120)],
  }

  scenes = [scene("a", 40, 60), scene("b", 140, 160), scene("c", 240, 260), scene("d", 320, 380)]
  saved = retime(cut_down([ad, sky], scenes, smooth: true), 280).document.timelines
  expect saved[0].clips.map(placement => placement.clip) == ["sky", "sky~2", "sky", "sky~3"]
  expect saved[1..].map(clip => clip.tracks[0].keyframes) == [
    [key(0, 0), key(80, 10)],
    [key(0, 0), key(20, 2), key(80, 10)],
    [key(0, 0), key(19, 1.9, :hold), key(20, 8), key(40, 10)],
  ]
}

// A slow model of one appearance of a track in x, from README.md and NOTES.md. It calls nothing of
// the program's. `kept` and `protected` are the timeline's own frames, and both are kept.
data Model { keys: List<Keyframe>, fps: Int, kept: List<Int>, protected: List<Int> }

fn Model.landing(self, frame: Int) -> Int { @kept.count(each => each < frame) }

// No value here is negative. A float may fall just short of a half, which has to round up.
fn Model.rounded(self, frame: Int) -> F64 { (value_at(@keys, frame) + 0.000001).round() }

fn Model.is_quiet(self, start: Int, end: Int) -> Bool {
  distance = (@rounded(end) - @rounded(start)).abs()
  distance * F64(@fps) <= 5000.0 * F64(@landing(end) - @landing(start))
}

// The frames over which a drift makes up for its cuts, if this frame is among them.
fn Model.stretch_around(self, frame: Int) -> (Int, Int)? {
  from = try @keys.last_where(each => each.frame <= frame)
  to = try @keys.first_where(each => each.frame > frame)
  if from.ease is not :linear or not @is_quiet(from.frame, to.frame) { return none }
  if @protected.has(frame) { return none }

  var start = frame, end = frame
  while start > from.frame and not @protected.has(start - 1) { start -= 1 }
  while end < to.frame and not @protected.has(end) { end += 1 }
  runs_through = frames_between(start, end).any(gone => {
    not @kept.has(gone)
      and @kept.any(each => from.frame <= each < gone)
      and @kept.any(each => gone < each <= to.frame)
  })

  if runs_through and @is_quiet(start, end) { (start, end) } else { none }
}

fn frames_between(start: Int, end: Int) -> List<Int> {
  List.filled_by(end - start, at => start + at)
}

fn Model.value(self, frame: Int) -> F64 {
  var (start, end) = @stretch_around(frame) else return value_at(@keys, frame)

  // A cut that takes a keyframe, or ends the timeline, is cut as usual.
  if @keys.any(each => each.frame == start) { start = @kept[@landing(start)] }
  if not @kept.has(end) {
    end = @kept[@landing(end) - 1] + 1
    if @kept.get(@landing(end)) is some(next) and @rounded(next) != @rounded(end) { end -= 1 }
  }

  done = F64(@landing(frame) - @landing(start)) / F64(max(@landing(end) - @landing(start), 1))
  @rounded(start) + (@rounded(end) - @rounded(start)) * done
}

// A model of each track that remains, in the order that they're played.
fn models_of(document: Document, dropped: [Scene]) -> List<Model> {
  appearances = play(document, document.timelines[0], 0)
  outside = frames_outside(document, dropped)
  appearances.flat_map(shown => {
    kept = outside.map(frame => frame - shown.start).filter(at => 0 <= at < shown.timeline.frames)
    protected = kept.filter(at => appearances.any(other => {
      other.timeline.protected.any(span => span.start <= shown.start + at - other.start < span.end)
    }))

    shown.timeline.tracks
      .filter(_ => not kept.is_empty())
      .map(track => Model { keys: track.keyframes, fps: document.fps, kept, protected })
  })
}

fn remaining_tracks(document: Document, dropped: [Scene], smooth: Bool) -> List<Track> {
  remains =
    copy CutDown.whole(Animation(document), smooth).without(dropped).remains.animation.document
  play(remains, remains.timelines[0], 0).flat_map(shown => shown.timeline.tracks)
}

test "drifts are smoothed as a slow model says, and other tracks are cut as usual" (seed: u64) {
  expect_as_modeled(made_up_with_drifts(seed))
}

test "a drift may reach a protected edge at exactly half a thousandth" {
  expect_as_modeled(made_up_with_drifts(3628))
}

fn expect_as_modeled(original: Document) {
  for count in 0..=original.optional.size {
    dropped = original.optional[..count]
    usual = remaining_tracks(original, dropped, smooth: false)
    tracks = remaining_tracks(original, dropped, smooth: true)
    for at, model in models_of(original, dropped) {
      if model.kept.all(frame => model.stretch_around(frame) is none) {
        expect tracks[at] == usual[at]
      }

      for now, was in model.kept {
        expect (value_at(tracks[at].keyframes, now) - model.value(was)).abs() <= 0.50001
      }
    }
  }
}

test "the made-up advertisements have drifts, and some that meet a protected passage" {
  var free = 0, hemmed_in = 0
  for seed in 0..200 {
    original = made_up_with_drifts(u64(seed))
    for model in models_of(original, original.optional) {
      for (start, end) in Set.of(model.kept.filter_map(frame => model.stretch_around(frame))) {
        if model.protected.has(start - 1) or model.protected.has(end) {
          hemmed_in += 1
        } else {
          free += 1
        }
      }
    }
  }

  expect free >= 50 and hemmed_in >= 50
}
