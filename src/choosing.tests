import ./animation { Animation }
import ./document { Timeline }
import ./generators { made_up_with_drifts, made_up_with_scenes }
import ./report
import ./retiming { retime }
import ./samples { animate, protect, scene, slide, text }

fn chosen(
  ad: Timeline,
  scenes: [Scene],
  frames: FrameCount,
  keep: [Text] = [],
  drop: [Text] = [],
  smooth: Bool = false,
) -> Text {
  cut = Tries(scenes, keep, drop).choose(CutDown.whole(animate([ad], scenes), smooth), frames)
  cut.dropped.map(each => each.name).join(" ")
}

const busy = Timeline { name: "ad", frames: 40, tracks: [slide([(0, 0), (40, 400)])] }
const three = [scene("c", 30, 40), scene("a", 0, 10), scene("b", 20, 30)]

test "scenes go in their order, and no more than it takes not to hurry" {
  (frames, dropped) = each((50, ""), (40, ""), (39, "c"), (30, "c"), (29, "c a"), (19, "c a b"))
  expect chosen(busy, three, frames) == dropped
  expect chosen(Timeline { ..busy, tracks: [] }, three, frames) == ""
}

test "what's kept never goes, and what's dropped always does" {
  expect chosen(busy, three, 5, keep: ["a", "a"]) == "c b"
  expect chosen(busy, three, 50, drop: ["b", "b"]) == "b"
  expect chosen(busy, three, 25, keep: ["c"], drop: ["b"]) == "b a"
}

test "if every try hurries, the last one that reaches the length is taken" {
  expect chosen(busy, three, 5) == "c a b"

  // Without b, the text has only its protected frames.
  pinned = Timeline { ..busy, texts: [text("Hi", 18, 25, 3)], protected: [protect("p", 18, 20)] }
  expect chosen(pinned, three, 8) == "c a"
}

test "a refusal is about the earliest of the tries that can get shortest" {
  worded = Timeline { name: "ad", frames: 40, texts: [text("Hi", 0, 30, 9)] }
  expect chosen(worded, three, 2) == "c"
  expect chosen(Timeline { ..worded, protected: [protect("p", 10, 20)] }, three, 2) == "c a b"
  expect earliest_shortest([none, 7, none, 7]) == 1
  expect earliest_shortest([none, none]) == 0
}

test "a try is judged with its drifts smoothed" {
  // Without a, there's a passage on each side of the cut, and a third if a frame is held.
  drifting = Timeline { name: "ad", frames: 40, tracks: [slide([(0, 0), (40, 4)])] }
  scenes = [scene("a", 10, 20), scene("b", 0, 10)]
  expect chosen(drifting, scenes, 2) == "a b"
  expect chosen(drifting, scenes, 2, smooth: true) == "a"
}

// A slow model of the choice, which goes by nothing but what each try reports once it's retimed.
fn model_choice(whole: CutDown, tries: [List<Scene>], frames: FrameCount) -> List<Scene> {
  var reached: List<Scene>? = none
  for dropped in tries {
    cut = whole.without(dropped)
    retimed = retime(cut, frames) catch _ { continue }
    rows = report.describe(cut, retimed).lines().map(line => Text(line))
    if not rows.any(row => row.ends_with(" busy") and row.contains("  -")) { return dropped }
    reached = dropped
  }

  if reached is some(dropped) { return dropped }

  cuts = tries.map(dropped => whole.without(dropped))
  for length in 1..200 {
    for cut in cuts {
      _ = retime(cut, length) catch _ { continue }
      return cut.dropped
    }
  }

  tries[0]
}

test "the choice is the one that retiming every try would give" (seed: u64, wishes: [u8; 4]) {
  smooth = each(false, true)
  original = if smooth { made_up_with_drifts(seed) } else { made_up_with_scenes(seed) }
  var keep = List<Text>(), drop = List<Text>(), tries: List<List<Scene>> = [[]]
  for at, marked in original.optional {
    match wishes[at] % 6 {
      4 => keep.push(marked.name)
      5 => {
        drop.push(marked.name)
        for edit dropped in tries { dropped.push(marked) }
      }
      else => tries.push(tries[tries.size - 1] + [marked])
    }
  }

  whole = CutDown.whole(Animation(original), smooth)
  for frames in [4, 12, 18, 24, 45] {
    cut = Tries(original.optional, keep, drop).choose(whole, frames)
    expect Set.of(cut.dropped) == Set.of(model_choice(whole, tries, frames))
  }
}
