import ./document { Timeline }
import ./rules { Rules }
import ./samples { animate, place, protect, slide, text }

fn refusal(take timelines: List<Timeline>, frames: FrameCount) -> Text {
  survey = Survey.of(animate(timelines))
  conflict = Rules.of(survey).conflict(frames) else return "none"
  explain(conflict, survey, frames, 30)
}

const logo = Timeline { name: "logo", frames: 30, protected: [protect("spin", 0, 30)] }

test "a length that's too short is accounted for" {
  ad = Timeline {
    name: "ad",
    frames: 100,
    tracks: [slide([(3, 0), (6, 1)])],
    clips: [place("logo", 10)],
    texts: [text("Buy\nnow", 35, 90, 25), text("Fits within that", 50, 90, 10)],
  }

  expect refusal([ad, logo], 45) == """
    can't make 45 frames (1.5s): the shortest possible is 54 frames (1.8s).
    Protected passages take 30 frames:
      10-40  protected "spin" in logo
    Reading time takes 20 frames:
      35-90  text "Buy\u{FFFD}now" in ad, which needs 25 frames, less 5 protected
    Keeping keyframes and other events in order takes 4 frames:
      0-10    3 passages of at least one frame
      90-100  1 passage of at least one frame
    """
}

test "an animation that's all protected can't grow" {
  expect refusal([logo], 31) == """
    can't make 31 frames (1.03s): every frame is protected.
      0-30  protected "spin" in logo
    """
}

test "a pinned text is named with the passages that pin it" {
  ad = Timeline {
    name: "ad",
    frames: 90,
    clips: [place("logo", 0), place("logo", 30)],
    texts: [text("Hi", 30, 40, 11)],
  }

  expect refusal([ad, logo], 900) == """
    can't make 900 frames (30s): at any length, a text is too short, and all of its frames are protected.
      30-40  text "Hi" in ad, which needs 11 frames
      30-60  protected "spin" in logo
    """
}
