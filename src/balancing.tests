import ./rounding { balance_alike }
import ./samples { rules_for }

// These tests hold whether or not odd frames are left with others.
fn balance_either_way(rules: Rules, take lengths: List<Int>) -> List<Int> {
  if each(true, false) { balance(rules, lengths) } else { balance_alike(rules, lengths) }
}

test "frames pass on only as far as each text allows" {
  rules = rules_for([(:quiet, 50), (:quiet, 50), (:protected, 9), (:quiet, 50)], [(1, 3, 39)])
  expect balance_either_way(rules, [1, 59, 9, 10]) == [20, 30, 9, 20]
}

test "a frame that one text gains lets the passages of the next give theirs" {
  rules =
    rules_for([(:quiet, 50), (:busy, 50), (:quiet, 50), (:quiet, 50)], [(0, 2, 60), (1, 3, 60)])
  expect balance_either_way(rules, [40, 20, 40, 2]) == [18, 50, 17, 17]
}

test "odd frames that are passed on are spread through like passages" {
  rules = rules_for([(:quiet, 1), (:quiet, 1), (:quiet, 1), (:quiet, 1), (:quiet, 1), (:quiet, 1)])
  expect balance_either_way(rules, [1, 1, 1, 1, 1, 4]) == [2, 1, 2, 1, 2, 1]
}
