import ./document { Property, Track }
import ./samples { animate, place, protect, slide, text }

fn outline(take timelines: List<Timeline>) -> Text {
  passages = Survey.of(animate(timelines)).passages
  passages.map(passage => "{passage.start}-{passage.end()} {passage.pace.name}").join(", ")
}

test "an empty animation is one quiet passage" {
  expect outline([Timeline { name: "ad", frames: 9 }]) == "0-9 quiet"
}

test "protection outranks a fast move, which outranks a drift" {
  ad = Timeline {
    name: "ad",
    frames: 100,
    tracks: [slide([(0, 0), (100, 1)], layer: "sky"), slide([(10, 0), (30, 50), (60, 50)])],
    protected: [protect("spin", 20, 40)],
  }

  expect outline([ad])
    == "0-10 quiet, 10-20 busy, 20-30 protected, 30-40 protected, 40-60 quiet, 60-100 quiet"
}

test "what's in a nested clip counts at each of its appearances" {
  timelines: List<Timeline> = [
    Timeline { name: "ad", frames: 50, clips: [place("outer", 30), place("outer", 0)] },
    Timeline { name: "outer", frames: 20, clips: [place("inner", 5)] },
    Timeline {
      name: "inner",
      frames: 15,
      tracks: [slide([(0, 0), (4, 50)])],
      texts: [text("Hi", 4, 15, 8)],
    },
    Timeline { name: "unused", frames: 50, protected: [protect("all", 0, 50)] },
  ]
  survey = Survey.of(animate(timelines))
  expect survey.appearances == [[0], [0, 30], [5, 35], []]
  expect survey.texts.map(text => (text.span.start, text.span.end, text.minimum))
    == [(9, 20, 8), (39, 50, 8)]
  expect outline(timelines)
    == "0-5 quiet, 5-9 busy, 9-20 quiet, 20-30 quiet, 30-35 quiet, 35-39 busy, 39-50 quiet"
}

test "clips that each place the next one twice don't multiply" {
  timelines = List.filled_by(100, depth => {
    next = place("{depth + 1}", 0)
    Timeline { name: "{depth}", frames: 5, clips: if depth < 99 { [next, next] } else { [] } }
  })

  expect outline(timelines) == "0-5 quiet"
}

test "a move is judged by its own property, at the animation's own frame rate" {
  (property, fps, pace) =
    each((Property.x, 30, "busy"), (:scale, 30, "quiet"), (:scale, 60, "busy"))
  track = Track { ..slide([(0, 0), (30, 8)]), property }
  document = Document { fps, timelines: [Timeline { name: "ad", frames: 30, tracks: [track] }] }
  expect Survey.of(Animation(document)).passages.map(passage => Text(passage.pace.name)) == [pace]
}

test "moves that start together are busy until the longer one ends" {
  (one, other) = each((10, 20), (20, 10))
  tracks = [slide([(0, 0), (one, 50)]), slide([(0, 0), (other, 50)], layer: "ball")]
  expect outline([Timeline { name: "ad", frames: 30, tracks: tracks.list() }])
    == "0-10 busy, 10-20 busy, 20-30 quiet"
}
