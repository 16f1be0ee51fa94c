import ./document { Timeline }
import ./rules { Rules }
import ./samples { cut_down, place, protect, scene, slide, text }

fn refusal(take timelines: List<Timeline>, frames: FrameCount, dropped: [Scene] = []) -> Text {
  cut = cut_down(timelines, dropped)
  conflict = Rules.of(cut.remains.survey).conflict(frames) else return "none"
  explain(conflict, cut, frames, 30)
}

const logo = Timeline { name: "logo", frames: 30, protected: [protect("spin", 0, 30)] }

test "a length that's too short is accounted for" {
  ad = Timeline {
    name: "ad",
    frames: 100,
    tracks: [slide([(3, 0), (6, 1)])],
    clips: [place("logo", 10)],
    texts: [text("Buy\nnow", 35, 90, 25), text("Fits within that", 50, 90, 10)],
  }

  expect refusal([ad, logo], 45) == """
    can't make 45 frames (1.5s): the shortest possible is 54 frames (1.8s).
    Protected passages take 30 frames:
      10-40  protected "spin" in logo
    Reading time takes 20 frames:
      35-90  text "Buy\u{FFFD}now" in ad, which needs 25 frames, less 5 protected
    Keeping keyframes and other events in order takes 4 frames:
      0-10    3 passages of at least one frame
      90-100  1 passage of at least one frame
    """
}

test "an animation that's all protected can't grow" {
  expect refusal([logo], 31) == """
    can't make 31 frames (1.03s): every frame is protected.
      0-30  protected "spin" in logo
    """
}

test "a pinned text is named with the passages that pin it" {
  ad = Timeline {
    name: "ad",
    frames: 90,
    clips: [place("logo", 0), place("logo", 30)],
    texts: [text("Hi", 30, 40, 11)],
  }

  expect refusal([ad, logo], 900) == """
    can't make 900 frames (30s): at any length, a text is too short, and all of its frames are protected.
      30-40  text "Hi" in ad, which needs 11 frames
      30-60  protected "spin" in logo
    """
}

test "a pinned text is named with each passage that it overlaps, and none that it only touches" {
  spans = [protect("a", 0, 10), protect("b", 5, 15), protect("c", 15, 20), protect("d", 20, 30)]
  texts = [text("Fine", 0, 5, 5), text("Hi", 10, 20, 11)]
  ad = Timeline { name: "ad", frames: 40, texts: texts.list(), protected: spans.list() }
  expect refusal([ad], 60) == """
    can't make 60 frames (2s): at any length, a text is too short, and all of its frames are protected.
      10-20  text "Hi" in ad, which needs 11 frames
      5-15   protected "b" in ad
      15-20  protected "c" in ad
    """
}

test "a single frame of each kind is accounted for" {
  ad = Timeline {
    name: "ad",
    frames: 30,
    texts: [text("One", 0, 10, 6), text("Two", 10, 20, 7)],
    protected: [protect("flash", 0, 1)],
  }

  expect refusal([ad], 3) == """
    can't make 3 frames (0.1s): the shortest possible is 14 frames (0.47s).
    Protected passages take 1 frame:
      0-1  protected "flash" in ad
    Reading time takes 12 frames:
      0-10   text "One" in ad, which needs 6 frames, less 1 protected
      10-20  text "Two" in ad, which needs 7 frames
    Keeping keyframes and other events in order takes 1 frame:
      20-30  1 passage of at least one frame
    """
}

test "every appearance of a protected passage is named, and frames that they share count once" {
  clips = [place("logo", 0), place("logo", 10), place("logo", 30)]
  expect refusal([Timeline { name: "ad", frames: 60, clips: clips.list() }, logo], 59) == """
    can't make 59 frames (1.97s): the shortest possible is 60 frames (2s).
    Protected passages take 60 frames:
      0-30   protected "spin" in logo
      10-40  protected "spin" in logo
      30-60  protected "spin" in logo
    """
}

test "texts that need more frames than a file can hold are named too" {
  texts = [text("One", 0, 1, 65_535), text("Two", 1, 2, 65_535)]
  expect refusal([Timeline { name: "ad", frames: 2, texts: texts.list() }], 65_535) == """
    can't make 65535 frames (2184.5s): it needs 131070 frames (4369s), but a file holds at most 65535.
    Reading time takes 131070 frames:
      0-1  text "One" in ad, which needs 65535 frames
      1-2  text "Two" in ad, which needs 65535 frames
    """
}

test "a length that a refusal offers can be had, and one is offered if there is one" (
  first: u16,
  second: u16,
) {
  at_limit = 65_535 - Int(first)
  for minimum in [Int(second), at_limit, min(at_limit + 1, 65_535)] {
    texts = [text("One", 0, 1, first), text("Two", 1, 2, minimum)]
    ad = Timeline { name: "ad", frames: 2, texts: texts.list() }
    match refusal([ad], 1).cut_text("the shortest possible is ").1 {
      some(offer) => expect refusal([ad], length.parse(offer.cut(' ').0, 30)) == "none"
      none => expect refusal([ad], 65_535) != "none"
    }
  }
}

test "a cut-down is refused in the input's frames, with the scenes that were dropped" {
  ad = Timeline {
    name: "ad",
    frames: 140,
    clips: [place("logo", 0), place("logo", 110)],
    texts: [text("Gone", 0, 9, 9), text("Loose", 10, 70, 2), text("Tight", 20, 60, 35)],
  }

  expect refusal([ad, logo], 60, [scene("pause", 80, 90), scene("opening", 0, 40)]) == """
    can't make 60 frames (2s): the shortest possible is 68 frames (2.27s).
    Protected passages take 30 frames:
      110-140  protected "spin" in logo
    Reading time takes 35 frames:
      20-60  text "Tight" in ad, which needs 35 frames
    Keeping keyframes and other events in order takes 3 frames:
      60-80   2 passages of at least one frame
      90-110  1 passage of at least one frame
    That's with 2 scenes dropped:
      0-40   scene "opening"
      80-90  scene "pause"
    """
}

test "a cut can leave a text with too few frames, all of them protected" {
  clips = [place("logo", 0), place("logo", 30)]
  ad = Timeline { name: "ad", frames: 90, clips: clips.list(), texts: [text("Hi", 10, 40, 11)] }
  expect refusal([ad, logo], 60, [scene("opening", 0, 30)]) == """
    can't make 60 frames (2s): at any length, a text is too short, and all of its frames are protected.
      10-40  text "Hi" in ad, which needs 11 frames
      30-60  protected "spin" in logo
    That's with 1 scene dropped:
      0-30  scene "opening"
    """
}
