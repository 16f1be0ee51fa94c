import ./document { FrameCount }
import ./samples { animate, place, protect, slide, text }

fn report(take timelines: List<Timeline>, frames: FrameCount) -> Text {
  animation = animate(timelines)
  survey = Survey.of(animation)
  describe(animation, survey, retiming.retime(animation, survey, frames))
}

test "one frame, one busy passage and one added keyframe are each reported" {
  ad = Timeline {
    name: "ad",
    frames: 20,
    tracks: [slide([(0, 0), (20, 90)])],
    clips: [place("logo", 0)],
  }

  logo = Timeline { name: "logo", frames: 10, protected: [protect("spin", 0, 10)] }
  expect report([ad, logo], 19) == """
    20 frames (0.67s) -> 19 frames (0.63s)
    The quiet passages weren't enough, so busy ones changed speed too.

    Adjusted passages
      was    now    frames   change  pace
      10-20  10-19  10 -> 9  -1      busy

    Protected passages
      was   now   frames    timeline  name
      0-10  0-10  10 -> 10  logo      spin

    Timelines
      name  frames    now plays at  what happened
      ad    20 -> 19  0             rewritten, with 1 keyframe added at protected edges
      logo  10 -> 10  0             unchanged

    """
}

test "time that moves is reported, though the length stays the same" {
  expect report([Timeline { name: "ad", frames: 30, texts: [text("Hi", 0, 10, 15)] }], 30) == """
    30 frames (1s) -> 30 frames (1s)

    Adjusted passages
      was    now    frames    change  pace
      0-10   0-15   10 -> 15  +5      quiet
      10-30  15-30  20 -> 15  -5      quiet

    Texts
      was   now   frames    minimum  timeline  words
      0-10  0-15  10 -> 15  15       ad        Hi

    Timelines
      name  frames    now plays at  what happened
      ad    30 -> 30  0             rewritten

    """
}
