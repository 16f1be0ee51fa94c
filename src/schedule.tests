import random
import ./generators { SmallRules, made_up_overlaps, made_up_short_texts, made_up_tangle }
import ./generators { made_up_twins }
import ./models { can_pass, goes_one_way, is_handover, parts_like_passages }
import ./models { roundings, shortest_unhurried, spares_busy, valid_lengths }
import ./rules { Reading }
import ./samples { rules_for }
import ./survey { Pace }

fn planned(rules: Rules, frames: FrameCount) -> List<Int> {
  edges = plan(rules, frames)
  List.filled_by(edges.size - 1, index => edges[index + 1] - edges[index])
}

// ## Examples: sharing in proportion

test "quiet passages share the change, and busy ones give only what those can't" {
  rules = rules_for([(:quiet, 20), (:protected, 10), (:busy, 10), (:quiet, 40)])
  expect planned(rules, 80) == [20, 10, 10, 40]
  expect planned(rules, 140) == [40, 10, 10, 80]
  expect planned(rules, 50) == [10, 10, 10, 20]
  expect planned(rules, 22) == [1, 10, 10, 1]
  expect planned(rules, 16) == [1, 10, 4, 1]
  expect plan(rules, 12) fails Conflict.too_short(_)
}

test "busy passages grow if nothing is quiet" {
  expect planned(rules_for([(:busy, 10), (:protected, 10), (:busy, 20)]), 70) == [20, 10, 40]
}

test "one frame can become the longest animation, and the other way round" {
  pace = each(Pace.quiet, :busy)
  expect planned(rules_for([(pace, 1)]), 65_535) == [65_535]
  expect planned(rules_for([(pace, 65_535)]), 1) == [1]
}

test "what a text can't give is shared among the other passages" {
  rules = rules_for([(:quiet, 20), (:quiet, 10), (:quiet, 30), (:quiet, 40)], [(1, 3, 32)])
  expect planned(rules, 50) == [6, 8, 24, 12]
  expect planned(rules, 90) == [18, 9, 27, 36]
}

test "a text that was already too short is given its minimum" {
  rules = rules_for([(:quiet, 30), (:busy, 5), (:quiet, 5)], [(1, 3, 20)])
  expect planned(rules, 40) == [20, 5, 15]
}

test "what an inner text is given counts toward the one around it" {
  rules = rules_for([(:quiet, 20), (:quiet, 20), (:quiet, 20)], [(0, 2, 12), (0, 1, 10)])
  expect planned(rules, 20) == [10, 5, 5]
}

test "a passage doesn't keep time that its text got from the one it overlaps" {
  rules = rules_for(List.filled(4, (Pace.quiet, FrameCount(100))), [(1, 3, 100), (2, 4, 200)])
  expect planned(rules, 251) == [26, 25, 100, 100]
}

// ## Examples: shortening under overlapping texts

test "overlapping texts lean on what they share, which grows only as a last resort" {
  rules = rules_for([(:quiet, 40), (:quiet, 20), (:quiet, 40)], [(0, 2, 30), (1, 3, 30)])
  expect planned(rules, 50) == [20, 10, 20]
  expect planned(rules, 40) == [10, 20, 10]
  expect planned(rules, 31) == [1, 29, 1]
}

test "one frame more than the quiet passages can give costs a move just that frame" {
  rules =
    rules_for([(:quiet, 120), (:quiet, 60), (:quiet, 120), (:busy, 30)], [(0, 2, 90), (1, 3, 90)])
  expect planned(rules, 150) == [30, 60, 30, 30]
  expect planned(rules, 149) == [30, 60, 30, 29]
}

test "busy passages speed up before any passage is lengthened" {
  rules = rules_for(
    [(:busy, 40), (:busy, 20), (:busy, 40), (:busy, 40), (:busy, 2), (:busy, 40)],
    [(0, 2, 30), (1, 3, 30), (3, 5, 30), (4, 6, 30)],
  )
  expect planned(rules, 98) == [10, 20, 10, 28, 2, 28]
}

test "a tight overlap doesn't make another text's passages uneven" {
  rules = rules_for(
    [(:quiet, 40), (:quiet, 20), (:quiet, 40), (:quiet, 30), (:quiet, 30)],
    [(0, 2, 30), (1, 3, 30), (3, 5, 20)],
  )
  expect planned(rules, 60) == [10, 20, 10, 10, 10]
}

test "one tight overlap doesn't slow down a move at the other end of the advertisement" {
  rules = rules_for(
    [(:quiet, 40), (:quiet, 2), (:quiet, 40), (:quiet, 120), (:busy, 5)],
    [(0, 2, 30), (1, 3, 30), (3, 5, 60), (4, 5, 1)],
  )
  expect planned(rules, 91) == [1, 29, 1, 55, 5]
}

test "one tight overlap doesn't give all of another text's time to its last passage" {
  rules = rules_for(
    [(:quiet, 40), (:quiet, 20), (:quiet, 40), (:quiet, 90), (:quiet, 90)],
    [(0, 2, 30), (1, 3, 30), (3, 5, 60), (4, 5, 1)],
  )
  expect planned(rules, 100) == [10, 20, 10, 30, 30]
}

// ## Examples: lengthening under overlapping texts

test "when lengthening, an overlap grows as far as it has to before a move is hurried" {
  rules =
    rules_for([(:busy, 50), (:quiet, 50), (:quiet, 50), (:quiet, 50)], [(1, 3, 200), (2, 4, 200)])
  expect planned(rules, 350) == [50, 100, 100, 100]
  expect planned(rules, 349) == [50, 99, 101, 99]
  expect planned(rules, 300) == [50, 50, 150, 50]
  expect planned(rules, 251) == [50, 1, 199, 1]
  expect planned(rules, 250) == [49, 1, 199, 1]
}

test "when lengthening, quiet passages give first, and a quiet overlap grows before a busy one" {
  rules = rules_for(
    [
      (:quiet, 10),
      (:quiet, 10),
      (:quiet, 10),
      (:quiet, 10),
      (:busy, 10),
      (:quiet, 10),
      (:quiet, 10),
    ],
    [(0, 2, 40), (1, 3, 40), (3, 5, 20), (4, 6, 20)],
  )
  expect planned(rules, 91) == [20, 20, 20, 10, 10, 10, 1]
  expect planned(rules, 81) == [10, 30, 10, 10, 10, 10, 1]
  expect planned(rules, 70) == [1, 39, 1, 8, 12, 8, 1]
}

// ## Generated: every possible length is reached

fn shortest_length(rules: Rules) -> FrameCount {
  :too_short(shortest) = rules.conflict(1) else panic("one frame is too short")
  shortest.frames
}

test "the plan is one of the valid ones, and takes no liberty that it needn't" (small: SmallRules) {
  rules = small.rules()
  originals = rules.passages.map(passage => Int(passage.frames))
  was_valid = valid_lengths(rules, originals.sum()).has(originals)
  for frames in 1..=14 {
    ways = valid_lengths(rules, frames)
    lengths = planned(rules, frames) catch _ {
      expect ways.is_empty()
      continue
    }

    expect ways.has(lengths)
    if not was_valid { continue }

    if ways.any(way => goes_one_way(originals, way)) { expect goes_one_way(originals, lengths) }

    if ways.any(way => goes_one_way(originals, way) and spares_busy(rules, way)) {
      expect spares_busy(rules, lengths)
    }
  }
}

// These are too large to search, so it leans on the proofs that `conflict` and `plan` are right
// when they return, and looks for a plan that gives up.
test "a long advertisement with tangled texts gets each length from its shortest up" (seed: u64) {
  var rng = random.new(seed)
  rules = made_up_tangle(edit rng)
  shortest = shortest_length(rules)
  for extra in [0, 1, 2, rng.below(20), rng.below(100), rng.below(1000)] {
    expect planned(rules, shortest + extra).sum() == shortest + extra
  }
}

// ## Generated: liberties are taken in order

test "shortening lengthens no passage but a handover from one text to another" (seed: u64) {
  var rng = random.new(seed)
  rules = made_up_overlaps(edit rng)
  for frames in shortest_length(rules)..rules.passages.sum(passage => Int(passage.frames)) {
    for index, length in planned(rules, frames) {
      expect length <= rules.passages[index].frames or is_handover(rules, index)
    }
  }
}

// A frame that's taken from a move with no text over it is simply saved. So whatever the quiet
// passages can't give may come from such moves, frame for frame, and no more need be lost.
test "busy passages give up only the frames that the quiet ones can't" (seed: u64) {
  var rng = random.new(seed)
  overlaps = made_up_overlaps(edit rng)
  rules = Rules { ..overlaps, passages: overlaps.passages + rules_for([(:busy, 20)]).passages }
  var least_unhurried = rules.passages.sum(passage => Int(passage.frames))
  while spares_busy(rules, planned(rules, least_unhurried - 1)) { least_unhurried -= 1 }

  for lacking in 1..20 {
    var lost = 0
    for index, length in planned(rules, least_unhurried - lacking) {
      passage = rules.passages[index]
      if passage.pace == :busy { lost += max(passage.frames - length, 0) }
    }

    expect lost == lacking
  }
}

test "more time hurries no move, if any plan of that length avoids it" (seed: u64) {
  rules = made_up_short_texts(seed)
  had = rules.passages.sum(passage => Int(passage.frames))
  enough = shortest_unhurried(rules)
  for frames in [had, had + 1, had + 20, enough - 1, enough, enough + 1, enough + 20] {
    if frames < max(had, shortest_length(rules)) { continue }
    lengths = planned(rules, frames)
    is_hurried = any index, passage in rules.passages {
      passage.pace == :busy and lengths[index] < passage.frames
    }

    expect is_hurried == (frames < enough)
  }
}

// ## Generated: time is shared fairly

// A dozen lengths from the shortest up, which are closer together where time is tight.
fn some_lengths(rules: Rules) -> List<FrameCount> {
  shortest = shortest_length(rules)
  List.filled_by(12, step => FrameCount(shortest + step * step * 2))
}

test "no passage has a larger share than one of its pace that it could pass frames to" (seed: u64) {
  rules = made_up_short_texts(seed)
  for frames in some_lengths(rules) {
    lengths = planned(rules, frames)

    // Frames that are too few to go round some like passages may be put elsewhere, as rounding.
    timed = List.filled_by(lengths.size, index => {
      (rules.passages[index].pace, rules.passages[index].frames, lengths[index])
    })

    count = timed.map(one => timed.count(other => other == one)).max() else 1
    for giver, rich in rules.passages {
      for taker, poor in rules.passages {
        if rich.pace != poor.pace or rich.pace == :protected { continue }
        if can_pass(rules, lengths, giver, taker, count) {
          expect (lengths[giver] - count) * poor.frames < (lengths[taker] + 1) * rich.frames
        }
      }
    }
  }
}

test "no busy passage changes speed if a quiet one could make up for it" (seed: u64) {
  rules = made_up_short_texts(seed)
  for frames in some_lengths(rules) {
    lengths = planned(rules, frames)
    for busy, move in rules.passages {
      for quiet, rest in rules.passages {
        if move.pace != :busy or rest.pace != :quiet { continue }
        expect lengths[busy] >= move.frames or not can_pass(rules, lengths, quiet, busy, 1)
        expect lengths[busy] <= move.frames or not can_pass(rules, lengths, busy, quiet, 1)
      }
    }
  }
}

test "passages at their shortest are timed the same, whatever comes before or after" (seed: u64) {
  var rng = random.new(seed)
  one = made_up_overlaps(edit rng)
  other = made_up_overlaps(edit rng)
  offset = one.passages.size
  both = rules_for(
    (one.passages + other.passages).map(passage => (passage.pace, passage.frames)),
    one.readings.map(text => (text.first, text.end, text.minimum)) + other.readings.map(
      text => (Size(offset + text.first), Size(offset + text.end), text.minimum)
    ),
  )
  lengths = first_rounding_at_shortest(both)
  expect lengths == first_rounding_at_shortest(one) + first_rounding_at_shortest(other)

  // Like passages are rounded together, whichever half they're in.
  expect parts_like_passages(both, lengths) or planned(both, shortest_length(both)) == lengths
}

fn first_rounding_at_shortest(rules: Rules) -> List<Int> {
  balance_alike(rules, choose_lengths(rules, shortest_length(rules)))
}

// ## Generated: like passages are rounded alike

test "like passages are parted only if every rounding of the exact shares parts some" (seed: u64) {
  var rng = random.new(seed)
  rules = made_up_twins(edit rng)
  originals = rules.passages.map(passage => Int(passage.frames))
  for _ in 0..10 {
    frames = originals.sum() / 2 + rng.below(originals.sum())
    lengths = planned(rules, frames)
    ways = roundings(originals, frames)
      .filter(way => way.sum() == frames and not parts_like_passages(rules, way))

    // The usual rounding stays, unless it parts some and another way doesn't.
    is_longer = frames >= originals.sum()
    var usual = copy if is_longer { originals } else { originals.map(_ => 1) }
    most = if is_longer { originals.map(_ => frames) } else { originals }
    hand_out_alike(edit usual, rules.passages, most, frames - usual.sum())
    if ways.is_empty() or not parts_like_passages(rules, usual) {
      expect lengths == usual
    } else {
      expect ways.has(lengths)
    }
  }
}

test "a text parts like passages only if its minimum calls for that" (seed: u64) {
  var rng = random.new(seed)
  twins = made_up_twins(edit rng)
  originals = twins.passages.map(passage => Int(passage.frames))
  for _ in 0..10 {
    frames = originals.sum() / 2 + rng.below(originals.sum())
    end = 1 + rng.below(originals.size - 1)
    share = originals[..end].sum() * frames / originals.sum()
    minimum = share - 2 + rng.below(if rng.below(2) == 0 { 4 } else { 20 })
    leaves_enough = originals[end..].all(own => own * (frames - minimum) >= originals[end..].sum())
    if not leaves_enough { continue }  // `roundings` doesn't know that each passage keeps a frame.

    rules = Rules { ..twins, readings: [Reading { first: 0, end, minimum }] }

    // If the text needs more than its share, its passages share its minimum, and the rest share
    // what's left.
    ways = if minimum <= share {
      roundings(originals, frames)
    } else {
      rests = roundings(originals[end..], frames - minimum)
      roundings(originals[..end], minimum).flat_map(way => rests.map(rest => way + rest))
    }

    // Busy passages give only the frames that are lacking, so none is hurried to slow another more.
    is_at_a_cost = twins.passages[0].pace == :busy
      and minimum > originals[..end].sum()
      and frames - minimum < originals[end..].sum()
    most = if is_at_a_cost { minimum } else { frames }
    valid = ways.filter(way => way.sum() == frames and minimum <= way[..end].sum() <= most)
    if valid.any(way => not parts_like_passages(rules, way)) {
      expect not parts_like_passages(rules, planned(rules, frames))
    }
  }
}
