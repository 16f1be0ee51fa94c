import ./document { Timeline }
import ./samples { animate, place, protect, scene }

// The spin is two clips deep, and plays from 12 until 16.
fn problem(take scenes: List<Scene>) -> Text {
  timelines: List<Timeline> = [
    Timeline { name: "ad", frames: 20, clips: [place("card", 10)] },
    Timeline { name: "card", frames: 10, clips: [place("logo", 1)] },
    Timeline { name: "logo", frames: 6, protected: [protect("spin", 1, 5)] },
    Timeline { name: "unused", frames: 20, protected: [protect("all", 0, 20)] },
  ]
  check(animate(timelines, scenes)) catch e { return e.message }
  "none"
}

test "scenes may touch, in any order, and leave a single frame" {
  expect problem([scene("b", 5, 9), scene("c", 10, 20), scene("a", 0, 5)]) == "none"
}

test "a mistake in one scene is named" {
  expect problem([scene("a", 5, each(4, 5))]) == `scene "a" doesn't end after it starts`
  expect problem([scene("a", 17, 21)]) == `scene "a" runs past the end of "ad", at frame 20`
}

test "scenes that clash are all named" {
  expect problem([scene("a", 0, 1), scene("a", 2, 3)]) == `scene "a" has the name of another scene`
  expect problem([scene("b", 4, each(5, 9)), scene("c", 17, 18), scene("a", 0, 5)])
    == `scene "b" overlaps scene "a"`
  expect problem([scene("b", 5, 20), scene("a", 0, 5)])
    == `no frame is left outside scene "b", scene "a"`
}

test "an edge is refused just if it's strictly inside a protected span" {
  for start in 2..20 {
    for end in start + 1..=20 {
      expected = match [start, end].first_where(frame => 12 < frame < 16) {
        some(edge) => "scene \"a\" has an edge at frame {edge}, inside protected passage \"spin\" in logo (12-16)"
        none => "none"
      }

      expect problem([scene("a", start, end), scene("first", 0, 1)]) == expected
    }
  }
}
