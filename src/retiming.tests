import ./document { Frame, Timeline }
import ./samples { animate, cut_down, place, protect, scene, scenes_at, slide, text }

fn retimed(
  take timelines: List<Timeline>,
  frames: FrameCount,
  dropped: [(Frame, Frame)] = [],
) -> List<Timeline> {
  retime(cut_down(timelines, scenes_at(dropped)), frames).document.timelines
}

fn outline(timelines: [Timeline]) -> List<Text> {
  timelines.map(timeline => {
    clips = timeline.clips.map(placement => " {placement.clip}@{placement.start}")
    "{timeline.name} {timeline.frames}{clips.join("")}"
  })
}

const card = Timeline { name: "card", frames: 20 }
const twice = Timeline { name: "ad", frames: 40, clips: [place("card", 0), place("card", 20)] }

test "keyframes, texts and protected spans move together" {
  before = Timeline {
    name: "ad",
    frames: 50,
    tracks: [slide([(10, 0), (20, 90)], :ease_in)],
    texts: [text("Hi", 20, 50, 25)],
    protected: [protect("whoosh", 10, 20)],
  }

  after = Timeline {
    name: "ad",
    frames: 38,
    tracks: [slide([(3, 0), (13, 90)], :ease_in)],
    texts: [text("Hi", 13, 38, 25)],
    protected: [protect("whoosh", 3, 13)],
  }

  expect retimed([before], 38) == [after]
}

test "appearances with the same timing still share their clip" {
  expect outline(retimed([twice, card], 60)) == ["ad 60 card@0 card@30", "card 30"]
}

test "appearances with different timing get a copy" {
  ad = Timeline { ..twice, texts: [text("Hi", 20, 40, 15)] }
  expect outline(retimed([ad, card], 20)) == ["ad 20 card@0 card~2@5", "card 5", "card~2 15"]
}

test "an appearance that didn't change keeps the name" {
  ad = Timeline { ..twice, protected: [protect("end", 20, 40)] }
  expect outline(retimed([ad, card], 25)) == ["ad 25 card~2@0 card@5", "card 20", "card~2 5"]
}

test "a copy's name isn't one that's taken" {
  taken = Timeline { name: "card~2", frames: 1 }
  expect outline(retimed([twice, card, taken], 41))
    == ["ad 41 card~3@0 card@21", "card 20", "card~3 21", "card~2 1"]
}

test "a clip is copied if only the inside of a clip within it differs" {
  ad = Timeline { ..twice, texts: [text("A", 0, 10, 8), text("B", 30, 40, 8)] }
  outer = Timeline { ..card, clips: [place("inner", 0)] }
  inner = Timeline { name: "inner", frames: 20, tracks: [slide([(10, 0)])] }
  expect outline(retimed([ad, outer, inner], 20)) == [
    "ad 20 card@0 card~2@10",
    "card 10 inner@0",
    "card~2 10 inner~2@0",
    "inner 10",
    "inner~2 10",
  ]
}

test "an unused timeline is left as it is, with the clips that it needs" {
  spare = Timeline { name: "spare", frames: 20, clips: [place("card", 0)] }
  expect outline(retimed([twice, card, spare], 60))
    == ["ad 60 card~2@0 card~2@30", "card 20", "card~2 30", "spare 20 card@0"]
}

test "a copy's name skips several that are taken" {
  taken = ["card~2", "card~3"].map(name => Timeline { name, frames: 1 })
  expect outline(retimed([twice, card] + taken, 41))[0] == "ad 41 card~4@0 card@21"
}

test "an unused timeline keeps the clips inside its clips as they were too" {
  outer = Timeline { ..card, clips: [place("inner", 0)] }
  inner = Timeline { name: "inner", frames: 20 }
  spare = Timeline { name: "spare", frames: 20, clips: [place("card", 0)] }
  expect outline(retimed([twice, outer, inner, spare], 60)) == [
    "ad 60 card~2@0 card~2@30",
    "card 20 inner@0",
    "card~2 30 inner~2@0",
    "inner 20",
    "inner~2 30",
    "spare 20 card@0",
  ]
}

test "the last look rejects a result that breaks any rule" {
  good = Timeline { ..card, texts: [text("Hi", 0, 9, 9)], protected: [protect("spin", 10, 15)] }
  before = Survey.of(animate([good]))
  bad = each(
    Timeline { ..good, frames: 21 },
    Timeline { ..good, tracks: [slide([(3, 0), (3, 1)])] },
    Timeline { ..good, texts: [text("Hi", 0, 8, 9)] },
    Timeline { ..good, texts: [] },
    Timeline { ..good, protected: [protect("spin", 10, 16)] },
  )
  expect is_deliverable(Document { fps: 30, timelines: [good] }, before, 20)
  expect not is_deliverable(Document { fps: 30, timelines: [bad] }, before, 20)
}

const drifting = Timeline {
  name: "ad",
  frames: 90,
  tracks: [slide([(0, 0), (90, 9)])],
  protected: [protect("spin", 30, 60)],
}

test "a drift is split at a protected passage's edges, and keeps its speed between them" {
  expect retimed([drifting], 50)[0].tracks == [slide([(0, 0), (10, 3), (40, 6), (50, 9)])]
}

test "a drift is split if the protected passage moves within it, though its length is the same" {
  ad = Timeline { ..drifting, texts: [text("Hi", 0, 30, 40)] }
  expect retimed([ad], 90)[0].tracks == [slide([(0, 0), (40, 3), (70, 6), (90, 9)])]
}

test "a move isn't split if it's undisturbed, held or level" {
  expect retimed([drifting], 90) == [drifting]
  ad = Timeline {
    ..drifting,
    tracks: [each(slide([(0, 0), (90, 9)], :hold), slide([(0, 9), (90, 9)]))],
  }

  expect retimed([ad], 50)[0].tracks[0].keyframes.size == 2
}

test "scenes are saved in their order, with their new spans, and each keeps a frame" {
  animation = animate([card], [scene("late", 10, 20), scene("blink", 4, 5)])
  expect retime(CutDown.whole(animation), 40).document.optional
    == [scene("late", 20, 40), scene("blink", 8, 10)]
  expect retime(CutDown.whole(animation), 4).document.optional
    == [scene("late", 3, 4), scene("blink", 1, 2)]
  expect retime(CutDown.whole(animation), 3) fails :too_short(_)
}

test "a clip that's cut loses frames in that appearance alone" {
  expect outline(retimed([twice, card], 35, dropped: [(5, 10)]))
    == ["ad 35 card~2@0 card@15", "card 20", "card~2 15"]
  expect outline(retimed([twice, card], 25, dropped: [(15, 30)]))
    == ["ad 25 card@0 card~2@15", "card 15", "card~2 10"]
  expect outline(retimed([twice, card], 15, dropped: [(0, 25)])) == ["ad 15 card@0", "card 15"]
}

test "appearances that come out alike share a clip, however they were cut" {
  expect outline(retimed([twice, card], 30, dropped: [(15, 25)]))
    == ["ad 30 card@0 card@15", "card 15"]
  expect outline(retimed([twice, card], 10, dropped: [(0, 1)])) == ["ad 10 card@0 card@5", "card 5"]
}

test "cuts may leave two appearances alike and at the same frame" {
  ad = Timeline { ..twice, clips: [place("card", 0), place("card", 2)] }
  worded = Timeline { ..card, texts: [text("Hi", 0, 20, 3)] }
  expect outline(retimed([ad, worded], 5, dropped: [(0, 5), (10, 40)]))
    == ["ad 5 card@0 card@0", "card 5"]
}

test "a clip that only played in a dropped scene is left out, unless an unused timeline needs it" {
  ad = Timeline { ..twice, clips: [place("card", 0)] }
  spare = Timeline { name: "spare", frames: 20, clips: [place("card", 0)] }
  expect outline(retimed([ad, card], 9, dropped: [(0, 20)])) == ["ad 9"]
  expect outline(retimed([ad, card, spare], 9, dropped: [(0, 20)]))
    == ["ad 9", "card 20", "spare 20 card@0"]
}
