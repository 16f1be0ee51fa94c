import ./document { Ease, Value }
import ./samples { scene, slide }

// What's left of a track in a timeline of 100 frames. At 10 frames a second, a move in x is quiet
// up to 0.5 a frame.
fn smoothed(
  track: Track,
  spans: [(Frame, Frame)],
  protected: [(Frame, Frame)] = [],
) -> List<Keyframe> {
  cuts = Cuts(100, spans.map(((start, end)) => scene("", start, end)))
  excerpt = cuts.excerpt(0, 100)
  is_protected = List.filled_by(100, at => protected.any(((start, end)) => start <= at < end))
  excerpt.keyframes(track.keyframes, Smoothing(10, is_protected, cuts).glides(track, excerpt))
}

fn is_cut_as_usual(
  track: Track,
  spans: [(Frame, Frame)],
  protected: [(Frame, Frame)] = [],
) -> Bool {
  cuts = Cuts(100, spans.map(((start, end)) => scene("", start, end)))
  smoothed(track, spans, protected) == cuts.excerpt(0, 100).keyframes(track.keyframes, Map())
}

fn key(frame: Frame, value: Value, ease: Ease = :linear) -> Keyframe {
  Keyframe { frame, value, ease }
}

const drift = slide([(0, 0), (100, 10)])

test "a drift runs straight through each of its cuts" {
  expect smoothed(drift, [(40, 60)]) == [key(0, 0), key(80, 10)]
  expect smoothed(drift, [(10, 20), (40, 50), (50, 60)]) == [key(0, 0), key(70, 10)]
}

test "a drift too slow to jump gets no keyframe at the cut either" {
  expect smoothed(slide([(0, 0), (100, 0.001)]), [(10, 20)]) == [key(0, 0), key(90, 0.001)]
}

test "a drift has to be quiet in just its kept frames, by its property's limit" {
  expect smoothed(slide([(0, 0), (100, -40)]), [(40, 60)]) == [key(0, 0), key(80, -40)]
  expect is_cut_as_usual(slide([(0, 0), (100, -40.001)]), [(40, 60)])
  expect is_cut_as_usual(slide([(0, 0), (100, -40)]), [(40, 60), (99, 100)])

  fade = Track { ..slide([(0, 0), (100, 80)]), property: :opacity }
  expect smoothed(fade, [(40, 60)]) == [key(0, 0), key(80, 80)]
}

test "no other ease is smoothed, even a bezier that's straight" {
  ease = each(Ease.hold, :ease_in, :ease_out, :ease_in_out, :bezier(1, 2))
  expect is_cut_as_usual(slide([(0, 0), (60, 3)], ease), [(40, 60)])
}

test "a drift's keyframes may be right beside the cut, but not in it" {
  expect smoothed(slide([(39, 0), (60, 0.5), (70, 50)]), [(40, 60)])
    == [key(39, 0), key(40, 0.5), key(50, 50)]
  expect is_cut_as_usual(slide([(40, 0), (100, 1)]), [(40, 60)])
  expect is_cut_as_usual(slide([(0, 0), (59, 1), (100, 2)]), [(40, 60)])
}

test "a cut at either end of a timeline isn't smoothed, but one between them is" {
  expect is_cut_as_usual(drift, [each((0, 10), (90, 100))])
  expect smoothed(drift, [(0, 10), (40, 60), (90, 100)]) == [key(0, 1), key(60, 9)]
}

test "a drift runs up to the jump at a cut that takes its keyframe" {
  expect smoothed(slide([(0, 0), (80, 8)]), [(20, 30), (70, 90)])
    == [key(0, 0), key(59, 6.9, :hold), key(60, 8)]
}

test "a drift makes up the distance between the nearest protected passages" {
  expect smoothed(drift, [(40, 60)], protected: [(0, 5), (10, 20), (90, 100)])
    == [key(0, 0), key(20, 2), key(70, 9), key(80, 10)]
}

test "a protected passage may touch the cut" {
  expect smoothed(drift, [(40, 60)], protected: [(30, 40)]) == [key(0, 0), key(40, 4), key(80, 10)]
  expect smoothed(drift, [(40, 60)], protected: [(60, 70)]) == [key(0, 0), key(40, 6), key(80, 10)]
}

test "a protected passage that's dropped, or outside the drift, makes no difference" {
  expect smoothed(slide([(10, 0), (90, 8)]), [(40, 60)], protected: [(0, 10), (40, 60), (90, 95)])
    == [key(10, 0), key(70, 8)]
}

test "a drift jumps if protected passages leave it too little room" {
  expect smoothed(drift, [(40, 60)], protected: [(0, 38), (63, 100)])
    == [key(0, 0), key(38, 3.8), key(43, 6.3), key(80, 10)]
  expect is_cut_as_usual(drift, [(40, 60)], protected: [(0, 38), (62, 100)])
  expect is_cut_as_usual(drift, [(40, 60)], protected: [(30, 40), (60, 70)])
}

test "a drift may have room at one cut and not at another" {
  expect smoothed(drift, [(20, 30), (70, 80)], protected: [(60, 70), (80, 90)])
    == [key(0, 0), key(50, 6), key(59, 6.9, :hold), key(60, 8), key(80, 10)]
}

test "a move that isn't a drift as a whole isn't smoothed in part" {
  expect is_cut_as_usual(slide([(0, 0), (100, 30)]), [(10, 11), (40, 90)], protected: [(30, 35)])
}
