import ./cuts { Cuts }
import ./document { Ease, Value }
import ./samples { scene, slide }

// What's left of a track in a timeline of 100 frames. At 10 frames a second, a move in x is quiet
// up to 0.5 a frame.
fn smoothed(track: Track, spans: [(Frame, Frame)]) -> List<Keyframe> {
  cuts = Cuts(100, spans.map(((start, end)) => scene("", start, end)))
  excerpt = cuts.excerpt(0, 100)
  excerpt.keyframes(track.keyframes, Smoothing { fps: 10 }.glides(track, excerpt))
}

fn is_cut_as_usual(track: Track, spans: [(Frame, Frame)]) -> Bool {
  cuts = Cuts(100, spans.map(((start, end)) => scene("", start, end)))
  smoothed(track, spans) == cuts.excerpt(0, 100).keyframes(track.keyframes, Map())
}

fn key(frame: Frame, value: Value, ease: Ease = :linear) -> Keyframe {
  Keyframe { frame, value, ease }
}

const drift = slide([(0, 0), (100, 10)])

test "a drift runs straight through each of its cuts" {
  expect smoothed(drift, [(40, 60)]) == [key(0, 0), key(80, 10)]
  expect smoothed(drift, [(10, 20), (40, 50), (50, 60)]) == [key(0, 0), key(70, 10)]
}

test "a drift too slow to jump gets no keyframe at the cut either" {
  expect smoothed(slide([(0, 0), (100, 0.001)]), [(10, 20)]) == [key(0, 0), key(90, 0.001)]
}

test "a drift has to be quiet in just its kept frames, by its property's limit" {
  expect smoothed(slide([(0, 0), (100, -40)]), [(40, 60)]) == [key(0, 0), key(80, -40)]
  expect is_cut_as_usual(slide([(0, 0), (100, -40.001)]), [(40, 60)])
  expect is_cut_as_usual(slide([(0, 0), (100, -40)]), [(40, 60), (99, 100)])

  fade = Track { ..slide([(0, 0), (100, 80)]), property: :opacity }
  expect smoothed(fade, [(40, 60)]) == [key(0, 0), key(80, 80)]
}

test "no other ease is smoothed, even a bezier that's straight" {
  ease = each(Ease.hold, :ease_in, :ease_out, :ease_in_out, :bezier(1, 2))
  expect is_cut_as_usual(slide([(0, 0), (60, 3)], ease), [(40, 60)])
}

test "a drift's keyframes may be right beside the cut, but not in it" {
  expect smoothed(slide([(39, 0), (60, 0.5), (70, 50)]), [(40, 60)])
    == [key(39, 0), key(40, 0.5), key(50, 50)]
  expect is_cut_as_usual(slide([(40, 0), (100, 1)]), [(40, 60)])
  expect is_cut_as_usual(slide([(0, 0), (59, 1), (100, 2)]), [(40, 60)])
}

test "a cut at either end of a timeline isn't smoothed, but one between them is" {
  expect is_cut_as_usual(drift, [each((0, 10), (90, 100))])
  expect smoothed(drift, [(0, 10), (40, 60), (90, 100)]) == [key(0, 1), key(60, 9)]
}

test "a drift runs up to the jump at a cut that takes its keyframe" {
  expect smoothed(slide([(0, 0), (80, 8)]), [(20, 30), (70, 90)])
    == [key(0, 0), key(59, 6.9, :hold), key(60, 8)]
}
