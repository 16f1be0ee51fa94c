import ./document { FrameCount }
import ./samples { rules_for }

// Each unprotected passage's share, in tenths of a frame.
fn tenths(rules: Rules, lengths: [Int]) -> List<Int> {
  shares =
    exact_shares(rules, lengths).flat_map(pool => pool.shares).sorted_by(share => share.index)
  shares.map(share => share.parts * 10 / parts_per_frame)
}

test "a passage whose share is under a frame keeps one, and the rest share what's left" {
  rules = rules_for([(:quiet, 30), (:quiet, 1), (:protected, 7), (:busy, 9), (:quiet, 10)])
  expect tenths(rules, [7, 1, 7, 9, 3]) == [75, 10, 90, 25]
}

test "a text is held at its minimum only if its share is less" {
  rules = rules_for(List.filled(4, (Pace.quiet, FrameCount(20))), [(0, 2, 21)])
  expect tenths(rules, [11, 10, 11, 11]) == [107, 107, 107, 107]
  expect tenths(rules, [11, 10, 5, 4]) == [105, 105, 45, 45]
  expect tenths(rules, [11, 11, 10, 9]) == [105, 105, 100, 100]
}

test "what an inner text is held at counts toward the one around it" {
  rules = rules_for(List.filled(4, (Pace.quiet, FrameCount(20))), [(0, 2, 25), (0, 1, 20)])
  expect tenths(rules, [20, 5, 6, 6]) == [200, 56, 56, 56]
}

test "what an outer text is held at counts toward the one inside it" {
  rules = rules_for(List.filled(3, (Pace.quiet, FrameCount(20))), [(0, 2, 21), (0, 1, 10)])
  expect tenths(rules, [11, 10, 3]) == [105, 105, 30]
}

test "a move that one text slows doesn't count toward another" {
  rules = rules_for(
    [(:quiet, 40), (:busy, 1), (:busy, 8), (:quiet, 12), (:quiet, 40)],
    [(1, 2, 72), (2, 5, 60), (3, 4, 11)],
  )
  expect tenths(rules, [20, 72, 8, 12, 40]) == [200, 720, 80, 120, 400]
}

test "a text doesn't give back a frame that one overlapping it needs" {
  rules = rules_for(
    [(:quiet, 40), (:busy, 4), (:quiet, 4), (:quiet, 3), (:busy, 2)],
    [(1, 3, 7), (2, 5, 9)],
  )
  expect tenths(rules, [8, 4, 4, 3, 2]) == [80, 40, 40, 30, 20]
}
