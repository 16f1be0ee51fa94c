import ./document { FrameCount }
import ./samples { cut_down, place, protect, scene, slide, text }

fn report(take timelines: List<Timeline>, frames: FrameCount, dropped: [Scene] = []) -> Text {
  cut = cut_down(timelines, dropped)
  describe(cut, retiming.retime(cut, frames))
}

test "one frame, one busy passage and one added keyframe are each reported" {
  ad = Timeline {
    name: "ad",
    frames: 20,
    tracks: [slide([(0, 0), (20, 90)])],
    clips: [place("logo", 0)],
  }

  logo = Timeline { name: "logo", frames: 10, protected: [protect("spin", 0, 10)] }
  expect report([ad, logo], 19) == """
    20 frames (0.67s) -> 19 frames (0.63s)
    The quiet passages weren't enough, so busy ones changed speed too.

    Adjusted passages
      was    now    frames   change  pace
      10-20  10-19  10 -> 9  -1      busy

    Protected passages
      was   now   frames    timeline  name
      0-10  0-10  10 -> 10  logo      spin

    Timelines
      name  frames    now plays at  what happened
      ad    20 -> 19  0             rewritten, with 1 keyframe added at protected edges
      logo  10 -> 10  0             unchanged

    """
}

test "time that moves is reported, though the length stays the same" {
  expect report([Timeline { name: "ad", frames: 30, texts: [text("Hi", 0, 10, 15)] }], 30) == """
    30 frames (1s) -> 30 frames (1s)

    Adjusted passages
      was    now    frames    change  pace
      0-10   0-15   10 -> 15  +5      quiet
      10-30  15-30  20 -> 15  -5      quiet

    Texts
      was   now   frames    minimum  timeline  words
      0-10  0-15  10 -> 15  15       ad        Hi

    Timelines
      name  frames    now plays at  what happened
      ad    30 -> 30  0             rewritten

    """
}

// The report's table of timelines, for a logo and a sparkle that appears this many times.
fn sparkles(count: Int) -> List<Text> {
  clips = [place("logo", 0)] + List.filled_by(count, start => place("sparkle", start))
  inner = ["logo", "sparkle"].map(name => Timeline { name, frames: 1 })
  printed = report([Timeline { name: "ad", frames: 1000, clips }] + inner, 1000)
  table = printed.cut_text("\nTimelines\n").1 else panic("no table of timelines")
  table.lines().map(line => Text(line))
}

test "a clip's many appearances run over several rows" {
  expect sparkles(12) == [
    "  name     frames        now plays at     what happened",
    "  ad       1000 -> 1000  0                unchanged",
    "  logo     1 -> 1        0                unchanged",
    "  sparkle  1 -> 1        0 1 2 3 4 5 6 7  unchanged",
    "                         8 9 10 11",
  ]
}

type Appearances = Int where 0 <= it <= 1000

test "however often a clip appears, each time is listed, and the table fits a terminal" (
  count: Appearances,
) {
  lines = sparkles(count)
  expect lines.all(line => line.size <= 80)

  words = lines[3..].flat_map(line => line.words().map(word => Text(word)))
  expect words[4..].filter_map(word => word.to_int()) == List.filled_by(count, start => start)
}

test "a cut-down is reported in the input's frames, without the keyframes added at its cuts" {
  ad = Timeline {
    name: "ad",
    frames: 100,
    tracks: [slide([(0, 0), (100, 1)])],
    clips: [place("card", 20)],
    protected: [protect("gone", 0, 5), protect("spin", 70, 80)],
  }

  card = Timeline {
    name: "card",
    frames: 40,
    texts: [text("Gone", 0, 9, 9), text("Hi", 10, 40, 8)],
  }

  expect report([ad, card], 40, [scene("second", 10, 40), scene("first", 0, 10)]) == """
    100 frames (3.33s) -> 40 frames (1.33s)

    Dropped scenes
      was    frames  name
      0-10   10      first
      10-40  30      second

    Adjusted passages
      was     now    frames    change  pace
      40-60   0-12   20 -> 12  -8      quiet
      60-70   12-18  10 -> 6   -4      quiet
      80-100  28-40  20 -> 12  -8      quiet

    Protected passages
      was    now    frames    timeline  name
      70-80  18-28  10 -> 10  ad        spin

    Texts
      was    now   frames    minimum  timeline  words
      30-60  0-12  30 -> 12  8        card      Hi

    Timelines
      name  frames     now plays at  what happened
      ad    100 -> 40  0             rewritten, with 2 keyframes added at protected edges
      card  40 -> 12   0             rewritten

    """
}
