import ./samples { rules_for }

test "frames pass on only as far as each text allows" {
  rules = rules_for([(:quiet, 50), (:quiet, 50), (:protected, 9), (:quiet, 50)], [(1, 3, 39)])
  expect balance(rules, [1, 59, 9, 10]) == [20, 30, 9, 20]
}

test "a frame that one text gains lets the passages of the next give theirs" {
  rules =
    rules_for([(:quiet, 50), (:busy, 50), (:quiet, 50), (:quiet, 50)], [(0, 2, 60), (1, 3, 60)])
  expect balance(rules, [40, 20, 40, 2]) == [18, 50, 17, 17]
}

test "an odd frame that was kept from like passages stays where it is" {
  expect balance(rules_for([(:quiet, 3), (:quiet, 91), (:quiet, 91)]), [2, 15, 15]) == [2, 15, 15]

  held = rules_for([(:quiet, 24), (:quiet, 24), (:quiet, 24)], [(1, 2, 18)])
  expect balance(held, [7, 19, 7]) == [7, 19, 7]
  expect balance(held, [7, 20, 7]) == [8, 18, 8]
  expect balance(held, [19, 21, 19]) == [20, 20, 19]
}

test "odd frames that are passed on are spread through like passages" {
  rules = rules_for([(:quiet, 1), (:quiet, 1), (:quiet, 1), (:quiet, 1), (:quiet, 1), (:quiet, 1)])
  expect balance(rules, [1, 1, 1, 1, 1, 4]) == [2, 1, 2, 1, 2, 1]
}

test "a text's one spare frame doesn't hide that its passages are uneven" {
  rules = rules_for([(:busy, 10), (:busy, 10), (:busy, 20), (:busy, 30)], [(2, 4, 40)])
  expect balance(rules, [1, 1, 11, 30]) == [2, 1, 16, 24]

  twins = rules_for([(:quiet, 3), (:quiet, 2), (:quiet, 3), (:protected, 1)], [(0, 3, 63)])
  expect balance(twins, [23, 18, 23, 1]) == [24, 16, 24, 1]
}
