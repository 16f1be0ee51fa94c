import ./generators { SmallRules }
import ./models { valid_lengths }
import ./samples { rules_for }

test "edges that break any rule aren't allowed" {
  rules = rules_for([(:quiet, 5), (:protected, 5), (:busy, 5)], [(1, 3, 8)])
  expect rules.allow([0, 1, 6, 9], 9)
  expect not rules.allow([0, 1, 6, 9], 10)
  expect not rules.allow([1, 2, 7, 10], 10)
  expect not rules.allow([0, 0, 5, 9], 9)
  expect not rules.allow([0, 1, each(5, 7), 9], 9)
  expect not rules.allow([0, 2, 7, 9], 9)
  expect not rules.allow([0, 1, 9], 9)
}

test "a protected text that's too short is impossible at any length" {
  rules = rules_for([(:quiet, 5), (:protected, 5)], [(0, 1, 9), (1, 2, 6)])
  expect rules.conflict(each(1, 10, 500)) == :text_is_pinned(1)
}

test "an animation that's all protected has just one length" {
  rules = rules_for([(:protected, 5), (:protected, 5)])
  expect rules.conflict(10) is none and rules.conflict(11) == :all_is_protected
  expect rules.conflict(9)
    == :too_short(Shortest { frames: 10, protected: 10, texts: [], spacers: [] })
}

test "a refusal names the texts that are in the way, and no others" {
  // Text 0 shares a protected passage with text 1, and text 2 is covered by text 1.
  rules = rules_for(
    [(:quiet, 9), (:quiet, 20), (:protected, 5), (:quiet, 20), (:quiet, 20)],
    [(1, 3, 15), (2, 5, 30), (3, 4, 10)],
  )
  texts: List<TextNeed> = [TextNeed { text: 0, frames: 10 }, TextNeed { text: 1, frames: 25 }]
  expect rules.conflict(40)
    == :too_short(Shortest { frames: 41, protected: 5, texts, spacers: [0] })
  expect rules.conflict(41) is none
}

test "a length is refused just when no lengths suit it, and the reasons add up" (
  small: SmallRules,
) {
  rules = small.rules()
  for frames in 1..=14 {
    conflict = rules.conflict(frames)
    expect (conflict is none) == not valid_lengths(rules, frames).is_empty()
    :too_short(shortest) = conflict else continue

    expect shortest.frames
      == shortest.protected + shortest.texts.sum(need => need.frames) + shortest.spacers.size

    // The texts that it names are enough to make the length impossible.
    named = Rules { ..rules, readings: shortest.texts.map(need => rules.readings[need.text]) }
    expect valid_lengths(named, frames).is_empty()

    // Each unprotected passage is named once, for a text or else by itself.
    for index, passage in rules.passages {
      mentions = named.readings.count(text => text.first <= index < text.end)
        + shortest.spacers.count(spacer => spacer == index)
      expect passage.pace == :protected or mentions == 1
    }
  }
}
