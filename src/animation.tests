import ./samples { animate, place, protect, slide, text }

fn problem(take timelines: List<Timeline>) -> Text {
  _ = animate(timelines) catch e { return e.message }
  "none"
}

const blank = Timeline { name: "ad", frames: 10 }

test "clips are ordered before the timelines that place them" {
  ad = animate([
    Timeline { ..blank, clips: [place("inner", 0), place("outer", 5)] },
    Timeline { name: "outer", frames: 5, clips: [place("inner", 3)] },
    Timeline { name: "inner", frames: 2 },
  ])
  expect ad.clips_first == [2, 1, 0] and ad.frames() == 10 and ad.position_of("inner") == 2
}

test "everything may reach the very end of its timeline" {
  full = Timeline {
    ..blank,
    tracks: [slide([(0, 0), (10, 1)])],
    texts: [text("Hi", 0, 10, 10)],
    protected: [protect("all", 0, 10)],
  }

  expect problem([full]) == "none"
}

test "a mistake in a track is named" {
  label = `timeline "ad": the x of "box"`
  expect problem([Timeline { ..blank, tracks: [slide([])] }]) == "{label} has no keyframes"
  expect problem([Timeline { ..blank, tracks: [slide([(11, 0)])] }]) == "{label} runs past the end"
  expect problem([Timeline { ..blank, tracks: [slide([(1, 0)]), slide([(2, 0)])] }])
    == "{label} has two tracks"
  expect problem([Timeline { ..blank, tracks: [slide([(each(3, 4), 0), (3, 1)])] }])
    == "{label} has a keyframe out of order, at frame 3"
}

test "a mistake in a span is named" {
  expect problem([Timeline { ..blank, texts: [text("Hi", 4, 4, 0)] }])
    == `timeline "ad": text "Hi" doesn't end after it starts`
  expect problem([Timeline { ..blank, protected: [protect("spin", 4, 11)] }])
    == `timeline "ad": protected passage "spin" runs past the end`
}

test "a mistake in how timelines nest is named" {
  logo = Timeline { name: "logo", frames: 5 }
  expect problem([]) == "there are no timelines"
  expect problem([blank, blank]) == `timeline "ad": another timeline has this name`
  expect problem([Timeline { ..blank, clips: [place("logo", 0)] }])
    == `timeline "ad": clip "logo" doesn't exist`
  expect problem([Timeline { ..blank, clips: [place("logo", 6)] }, logo])
    == `timeline "ad": clip "logo" runs past the end`
  expect problem([blank, Timeline { ..logo, clips: [place("ad", 0)] }])
    == `timeline "logo": clip "ad" is the main timeline`
  expect problem([blank, Timeline { ..logo, clips: [place("logo", 0)] }])
    == `timeline "logo": it contains itself`
}
