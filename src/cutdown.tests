import ./document { FrameCount }
import ./generators { made_up_with_drifts, made_up_with_scenes }
import ./retiming { retime }
import ./scenes as marking
import ./samples { cut_down, place, protect, scene, text }
import ./viewer { expect_alike, expect_no_needless_copy, frames_outside, picture }

test "what lies wholly in dropped frames goes, and a text that's cut keeps its minimum" {
  ad = Timeline {
    name: "ad",
    frames: 40,
    clips: [place("logo", 12)],
    texts: [text("gone", 12, 28, 5), text("cut", 5, 15, 9), text("around", 0, 40, 30)],
    protected: [protect("gone", 10, 20), protect("kept", 30, 35)],
  }

  scenes = [scene("a", 10, 20), scene("b", 20, 30)]
  cut = cut_down([ad, Timeline { name: "logo", frames: 18 }], scenes)
  expect cut.remains.animation.document.timelines == [
    Timeline {
      name: "0",
      frames: 20,
      texts: [text("cut", 5, 10, 9), text("around", 0, 20, 30)],
      protected: [protect("kept", 10, 15)],
    },
  ]
}

test "a cut is an event, though nothing else happens there" {
  cut = cut_down([Timeline { name: "ad", frames: 35 }], [scene("a", 10, 30)])
  expect cut.remains.survey.passages.map(passage => passage.frames) == [10, 5]
}

test "what remains plays just the frames outside the dropped scenes" (seed: u64) {
  original = made_up_with_scenes(seed)
  whole = CutDown.whole(Animation(original))
  for count in 0..=original.optional.size {
    dropped = original.optional[..count]
    remains = copy whole.without(dropped).remains.animation.document
    kept = frames_outside(original, dropped)
    expect remains.timelines[0].frames == kept.size
    for now, was in kept { expect_alike(picture(remains, now), picture(original, was)) }
  }
}

test "a cut-down that needs no retiming is saved as it was cut" (seed: u64) {
  var original = made_up_with_scenes(seed)
  for edit timeline in original.timelines {
    for edit each in timeline.texts { each.minimum %= 2 }
  }

  whole = CutDown.whole(Animation(original))
  for count in 0..=original.optional.size {
    dropped = original.optional[..count]
    kept = frames_outside(original, dropped)
    saved = retime(whole.without(dropped), kept.size).document
    expect saved.optional.map(each => each.name)
      == original.optional[count..].map(each => each.name)
    for now, was in kept { expect_alike(picture(saved, now), picture(original, was)) }
    expect_no_needless_copy(saved)
  }
}

// A move may be cut at a scene and then split at a protected edge, and mustn't be rounded at both.
test "in a retimed cut-down, each protected frame shows what it did in the input" (seed: u64) {
  expect_protected_frames_are_kept(
    CutDown.whole(Animation(made_up_with_scenes(seed))),
    each(18, 47),
  )
}

test "smoothing changes no protected frame, whatever the length" (seed: u64) {
  whole = CutDown.whole(Animation(made_up_with_drifts(seed)), smooth: true)
  expect_protected_frames_are_kept(whole, each(18, 47))
}

fn expect_protected_frames_are_kept(whole: CutDown, frames: FrameCount) {
  original = whole.input.animation.document
  spans = whole.input.survey.protections
  for count in 1..=original.optional.size {
    dropped = original.optional[..count]
    kept = frames_outside(original, dropped)
    saved = retime(whole.without(dropped), frames).document catch _ { continue }
    was = kept.filter(frame => spans.any(span => span.start <= frame < span.end))
    marking.check(Animation(saved))
    moved = Survey.of(Animation(saved)).protections
    now = frames_outside(saved, [])
      .filter(frame => moved.any(span => span.start <= frame < span.end))
    expect now.size == was.size
    for at, frame in was {
      expect_alike(picture(saved, now[at]), picture(original, frame))
    }
  }
}
