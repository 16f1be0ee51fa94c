import ./samples { SmallRules, every_timing, rules_for }

fn planned(rules: Rules, frames: FrameCount) -> List<Int> {
  edges = plan(rules, frames)
  List.filled_by(edges.size - 1, index => edges[index + 1] - edges[index])
}

test "quiet passages share the change, and busy ones give only what those can't" {
  rules = rules_for([(:quiet, 20), (:protected, 10), (:busy, 10), (:quiet, 40)])
  expect planned(rules, 80) == [20, 10, 10, 40]
  expect planned(rules, 140) == [40, 10, 10, 80]
  expect planned(rules, 50) == [10, 10, 10, 20]
  expect planned(rules, 22) == [1, 10, 10, 1]
  expect planned(rules, 16) == [1, 10, 4, 1]
  expect plan(rules, 12) fails Conflict.too_short(_)
}

test "busy passages grow if nothing is quiet" {
  expect planned(rules_for([(:busy, 10), (:protected, 10), (:busy, 20)]), 70) == [20, 10, 40]
}

test "what a text can't give is shared among the other passages" {
  rules = rules_for([(:quiet, 20), (:quiet, 10), (:quiet, 30), (:quiet, 40)], [(1, 3, 32)])
  expect planned(rules, 50) == [6, 8, 24, 12]
  expect planned(rules, 90) == [18, 9, 27, 36]
}

test "a text that was already too short is given its minimum" {
  rules = rules_for([(:quiet, 30), (:busy, 5), (:quiet, 5)], [(1, 3, 20)])
  expect planned(rules, 40) == [20, 5, 15]
}

test "overlapping texts lean on what they share, which grows only as a last resort" {
  rules = rules_for([(:quiet, 40), (:quiet, 20), (:quiet, 40)], [(0, 2, 30), (1, 3, 30)])
  expect planned(rules, 50) == [20, 10, 20]
  expect planned(rules, 40) == [10, 20, 10]
  expect planned(rules, 31) == [1, 29, 1]
}

test "a tight overlap doesn't make another text's passages uneven" {
  rules = rules_for(
    [(:quiet, 40), (:quiet, 20), (:quiet, 40), (:quiet, 30), (:quiet, 30)],
    [(0, 2, 30), (1, 3, 30), (3, 5, 20)],
  )
  expect planned(rules, 60) == [10, 20, 10, 10, 10]
}

test "the plan is one of the valid timings, and takes no liberty that it needn't" (
  small: SmallRules,
) {
  rules = small.rules()
  originals = rules.passages.map(passage => Int(passage.frames))
  was_valid = every_timing(rules, originals.sum()).has(originals)
  for frames in 1..=14 {
    timings = every_timing(rules, frames)
    lengths = planned(rules, frames) catch _ {
      expect timings.is_empty()
      continue
    }

    expect timings.has(lengths)
    if not was_valid { continue }

    if timings.any(timing => goes_one_way(originals, timing)) {
      expect goes_one_way(originals, lengths)
    }

    if timings.any(timing => goes_one_way(originals, timing) and spares_busy(rules, timing)) {
      expect spares_busy(rules, lengths)
    }
  }
}

// Whether it's not so that one passage grew while another shrank.
fn goes_one_way(originals: [Int], lengths: [Int]) -> Bool {
  (every index, length in lengths { length <= originals[index] })
    or (every index, length in lengths { length >= originals[index] })
}

fn spares_busy(rules: Rules, lengths: [Int]) -> Bool {
  every index, passage in rules.passages {
    passage.pace != :busy or lengths[index] == passage.frames
  }
}
