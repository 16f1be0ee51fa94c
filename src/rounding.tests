import ./document { Frame, FrameCount }
import ./rules { Reading }
import ./samples { rules_for }
import ./survey { Pace }

test "an odd frame goes elsewhere, and not to one of two twins" {
  (pace, expected) = each((Pace.quiet, [33, 23, 33]), (:busy, [35, 20, 34]))
  var lengths: List<Int> = [1, 1, 1]
  passages = rules_for([(:quiet, 30), (pace, 20), (:quiet, 30)]).passages
  hand_out_alike(edit lengths, passages, [1000, 1000, 1000], 86)
  expect lengths == expected
}

test "an odd frame that was kept from like passages stays where it is" {
  expect balance_alike(rules_for([(:quiet, 3), (:quiet, 91), (:quiet, 91)]), [2, 15, 15])
    == [2, 15, 15]

  held = rules_for([(:quiet, 24), (:quiet, 24), (:quiet, 24)], [(1, 2, 18)])
  expect balance_alike(held, [7, 19, 7]) == [7, 19, 7]
  expect balance_alike(held, [7, 20, 7]) == [8, 18, 8]
  expect balance_alike(held, [19, 21, 19]) == [20, 20, 19]
}

test "a text's one spare frame doesn't hide that its passages are uneven" {
  rules = rules_for([(:busy, 10), (:busy, 10), (:busy, 20), (:busy, 30)], [(2, 4, 40)])
  expect balance_alike(rules, [1, 1, 11, 30]) == [2, 1, 16, 24]

  twins = rules_for([(:quiet, 3), (:quiet, 2), (:quiet, 3), (:protected, 1)], [(0, 3, 63)])
  expect balance_alike(twins, [23, 18, 23, 1]) == [24, 16, 24, 1]
}

// Three logos and three other passages, under some texts.
fn logos(texts: [(Size, Size, Frame)]) -> Rules {
  rules_for(
    [(:quiet, 50), (:quiet, 50), (:quiet, 50), (:quiet, 25), (:quiet, 25), (:quiet, 100)],
    texts,
  )
}

test "a text's minimum comes before keeping like passages together" {
  parted: List<Int> = [63, 62, 62, 31, 31, 126]
  expect round_alike(logos([(0, 3, 186)]), parted) == [62, 62, 62, 32, 32, 125]
  expect round_alike(logos([(0, 3, 187)]), parted) == parted
}

test "passages may be rounded up to match one that a text holds" {
  expect round_alike(logos([(0, 1, 63)]), [63, 62, 62, 31, 31, 126]) == [63, 63, 63, 31, 31, 124]
}

test "one that a text holds far from the others doesn't keep those apart" {
  passages = logos([]).passages + logos([]).passages[..1]
  rules = Rules { passages, readings: [Reading { first: 6, end: 7, minimum: 90 }] }
  expect round_alike(rules, [63, 62, 62, 31, 31, 126, 90]) == [62, 62, 62, 32, 32, 125, 90]
}

test "a text that's held at its minimum may be rounded up, unless a move is being hurried" {
  rules = rules_for([(:quiet, 50), (:quiet, 50), (:quiet, 40), (:quiet, 60)], [(0, 2, 75)])
  expect round_alike(rules, [38, 37, 8, 13]) == [38, 38, 8, 12]

  hurried = rules_for([(:quiet, 50), (:quiet, 50), (:busy, 40), (:busy, 60)], [(0, 2, 75)])
  expect round_alike(hurried, [38, 37, 8, 13]) == [38, 37, 8, 13]
}

test "twins that a text's minimum parts don't keep the logos apart" {
  passages = logos([]).passages + rules_for([(:quiet, 20), (:quiet, 20), (:quiet, 20)]).passages
  rules = Rules { passages, readings: [Reading { first: 6, end: 8, minimum: 75 }] }
  expect round_alike(rules, [63, 62, 62, 31, 31, 126, 38, 37, 25])
    == [62, 62, 62, 32, 32, 125, 38, 37, 25]
}

test "a text that rounding left a frame over its minimum still sets the exact shares" {
  originals: List<FrameCount> = [21, 74, 39, 21, 59, 59, 39, 39]
  rules = rules_for(originals.map(frames => (Pace.quiet, frames)), [(0, 3, 171)])
  expect round_alike(rules, [27, 95, 50, 27, 74, 74, 49, 49]) == [26, 95, 50, 26, 74, 74, 50, 50]
}
