import random
import ./document { Frame }
import ./rules { Reading }
import ./samples { SmallRules, every_timing, rules_for }
import ./survey { Pace }

fn planned(rules: Rules, frames: FrameCount) -> List<Int> {
  edges = plan(rules, frames)
  List.filled_by(edges.size - 1, index => edges[index + 1] - edges[index])
}

test "quiet passages share the change, and busy ones give only what those can't" {
  rules = rules_for([(:quiet, 20), (:protected, 10), (:busy, 10), (:quiet, 40)])
  expect planned(rules, 80) == [20, 10, 10, 40]
  expect planned(rules, 140) == [40, 10, 10, 80]
  expect planned(rules, 50) == [10, 10, 10, 20]
  expect planned(rules, 22) == [1, 10, 10, 1]
  expect planned(rules, 16) == [1, 10, 4, 1]
  expect plan(rules, 12) fails Conflict.too_short(_)
}

test "busy passages grow if nothing is quiet" {
  expect planned(rules_for([(:busy, 10), (:protected, 10), (:busy, 20)]), 70) == [20, 10, 40]
}

test "what a text can't give is shared among the other passages" {
  rules = rules_for([(:quiet, 20), (:quiet, 10), (:quiet, 30), (:quiet, 40)], [(1, 3, 32)])
  expect planned(rules, 50) == [6, 8, 24, 12]
  expect planned(rules, 90) == [18, 9, 27, 36]
}

test "a text that was already too short is given its minimum" {
  rules = rules_for([(:quiet, 30), (:busy, 5), (:quiet, 5)], [(1, 3, 20)])
  expect planned(rules, 40) == [20, 5, 15]
}

test "overlapping texts lean on what they share, which grows only as a last resort" {
  rules = rules_for([(:quiet, 40), (:quiet, 20), (:quiet, 40)], [(0, 2, 30), (1, 3, 30)])
  expect planned(rules, 50) == [20, 10, 20]
  expect planned(rules, 40) == [10, 20, 10]
  expect planned(rules, 31) == [1, 29, 1]
}

test "a tight overlap doesn't make another text's passages uneven" {
  rules = rules_for(
    [(:quiet, 40), (:quiet, 20), (:quiet, 40), (:quiet, 30), (:quiet, 30)],
    [(0, 2, 30), (1, 3, 30), (3, 5, 20)],
  )
  expect planned(rules, 60) == [10, 20, 10, 10, 10]
}

test "the plan is one of the valid timings, and takes no liberty that it needn't" (
  small: SmallRules,
) {
  rules = small.rules()
  originals = rules.passages.map(passage => Int(passage.frames))
  was_valid = every_timing(rules, originals.sum()).has(originals)
  for frames in 1..=14 {
    timings = every_timing(rules, frames)
    lengths = planned(rules, frames) catch _ {
      expect timings.is_empty()
      continue
    }

    expect timings.has(lengths)
    if not was_valid { continue }

    if timings.any(timing => goes_one_way(originals, timing)) {
      expect goes_one_way(originals, lengths)
    }

    if timings.any(timing => goes_one_way(originals, timing) and spares_busy(rules, timing)) {
      expect spares_busy(rules, lengths)
    }
  }
}

// Whether it's not so that one passage grew while another shrank.
fn goes_one_way(originals: [Int], lengths: [Int]) -> Bool {
  (every index, length in lengths { length <= originals[index] })
    or (every index, length in lengths { length >= originals[index] })
}

fn spares_busy(rules: Rules, lengths: [Int]) -> Bool {
  every index, passage in rules.passages {
    passage.pace != :busy or lengths[index] == passage.frames
  }
}

test "busy passages speed up before any passage is lengthened" {
  rules = rules_for(
    [(:busy, 40), (:busy, 20), (:busy, 40), (:busy, 40), (:busy, 2), (:busy, 40)],
    [(0, 2, 30), (1, 3, 30), (3, 5, 30), (4, 6, 30)],
  )
  expect planned(rules, 98) == [10, 20, 10, 28, 2, 28]
}

test "what an inner text is given counts toward the one around it" {
  rules = rules_for([(:quiet, 20), (:quiet, 20), (:quiet, 20)], [(0, 2, 12), (0, 1, 10)])
  expect planned(rules, 20) == [10, 5, 5]
}

test "one frame can become the longest animation, and the other way round" {
  pace = each(Pace.quiet, :busy)
  expect planned(rules_for([(pace, 1)]), 65_535) == [65_535]
  expect planned(rules_for([(pace, 65_535)]), 1) == [1]
}

// These are too large to search, so it leans on the proofs that `conflict` and `plan` are right
// when they return, and looks for a plan that gives up.
test "a long advertisement with tangled texts gets each length from its shortest up" (seed: u64) {
  var rng = random.new(seed)
  var paces = List<(Pace, FrameCount)>()
  var texts = List<(Size, Size, Frame)>()
  for _ in 0..6 + rng.below(25) { paces.push((Pace.all[rng.below(3)], 1 + rng.below(40))) }
  for _ in 0..rng.below(15) {
    first = rng.below(paces.size)
    end = min(first + 1 + rng.below(6), paces.size)
    had = paces[first..end].sum(((_, frames)) => Int(frames))
    can_grow = paces[first..end].any(((pace, _)) => pace != :protected)
    texts.push((first, end, rng.below(had + if can_grow { 10 } else { 1 })))
  }

  rules = rules_for(paces + [(:quiet, 1)], texts)
  :too_short(shortest) = rules.conflict(1) else panic("one frame is too short")
  for extra in [0, 1, 2, rng.below(20), rng.below(100), rng.below(1000)] {
    expect planned(rules, shortest.frames + extra).sum() == shortest.frames + extra
  }
}

test "one tight overlap doesn't slow down a move at the other end of the advertisement" {
  rules = rules_for(
    [(:quiet, 40), (:quiet, 2), (:quiet, 40), (:quiet, 120), (:busy, 5)],
    [(0, 2, 30), (1, 3, 30), (3, 5, 60), (4, 5, 1)],
  )
  expect planned(rules, 91) == [1, 29, 1, 55, 5]
}

test "one tight overlap doesn't give all of another text's time to its last passage" {
  rules = rules_for(
    [(:quiet, 40), (:quiet, 20), (:quiet, 40), (:quiet, 90), (:quiet, 90)],
    [(0, 2, 30), (1, 3, 30), (3, 5, 60), (4, 5, 1)],
  )
  expect planned(rules, 100) == [10, 20, 10, 30, 30]
}

// A scene whose texts all have their minimums, and often overlap.
fn made_up_scene(edit rng: random.Rng) -> Rules {
  var paces = List<(Pace, FrameCount)>(), texts = List<(Size, Size, Frame)>()
  for _ in 0..6 + rng.below(8) {
    pace: Pace = if rng.below(6) == 0 { :protected } else { Pace.all[rng.below(2)] }
    paces.push((pace, 1 + rng.below(if rng.below(2) == 0 { 4 } else { 40 })))
  }

  for _ in 0..3 + rng.below(5) {
    first = rng.below(paces.size - 1)
    end = min(first + 2 + rng.below(3) - rng.below(2), paces.size)
    had = paces[first..end].sum(((_, frames)) => Int(frames))
    texts.push((first, end, had - rng.below(if rng.below(3) == 0 { had } else { had / 3 + 1 })))
  }

  rules_for(paces, texts)
}

fn shortest_length(rules: Rules) -> FrameCount {
  :too_short(shortest) = rules.conflict(1) else panic("one frame is too short")
  shortest.frames
}

// Whether one text is going and another coming in this passage. Only then does a frame count for
// more there than it could anywhere else.
fn is_handover(rules: Rules, passage: Int) -> Bool {
  rules.readings.any(going => {
    rules.readings.any(coming => going.first < coming.first <= passage < going.end < coming.end)
  })
}

test "shortening lengthens no passage but a handover from one text to another" (seed: u64) {
  var rng = random.new(seed)
  rules = made_up_scene(edit rng)
  for frames in shortest_length(rules)..rules.passages.sum(passage => Int(passage.frames)) {
    for index, length in planned(rules, frames) {
      expect length <= rules.passages[index].frames or is_handover(rules, index)
    }
  }
}

test "a scene at its shortest is timed the same, whatever comes before or after it" (seed: u64) {
  var rng = random.new(seed)
  one = made_up_scene(edit rng)
  other = made_up_scene(edit rng)
  offset = one.passages.size
  both = rules_for(
    (one.passages + other.passages).map(passage => (passage.pace, passage.frames)),
    one.readings.map(text => (text.first, text.end, text.minimum)) + other.readings.map(
      text => (Size(offset + text.first), Size(offset + text.end), text.minimum)
    ),
  )
  lengths = first_rounding_at_shortest(both)
  expect lengths == first_rounding_at_shortest(one) + first_rounding_at_shortest(other)

  // Like passages are rounded together, whichever scene they're in.
  expect parts_like_passages(both, lengths) or planned(both, shortest_length(both)) == lengths
}

fn first_rounding_at_shortest(rules: Rules) -> List<Int> {
  balance(rules, choose_lengths(rules, shortest_length(rules)))
}

test "one frame more than the quiet passages can give costs a move just that frame" {
  rules =
    rules_for([(:quiet, 120), (:quiet, 60), (:quiet, 120), (:busy, 30)], [(0, 2, 90), (1, 3, 90)])
  expect planned(rules, 150) == [30, 60, 30, 30]
  expect planned(rules, 149) == [30, 60, 30, 29]
}

// A frame that's taken from a move with no text over it is simply saved. So whatever the quiet
// passages can't give may come from such moves, frame for frame, and no more need be lost.
test "busy passages give up only the frames that the quiet ones can't" (seed: u64) {
  var rng = random.new(seed)
  scene = made_up_scene(edit rng)
  rules = Rules { ..scene, passages: scene.passages + rules_for([(:busy, 20)]).passages }
  var least_unhurried = rules.passages.sum(passage => Int(passage.frames))
  while spares_busy(rules, planned(rules, least_unhurried - 1)) { least_unhurried -= 1 }

  for lacking in 1..20 {
    var lost = 0
    for index, length in planned(rules, least_unhurried - lacking) {
      passage = rules.passages[index]
      if passage.pace == :busy { lost += max(passage.frames - length, 0) }
    }

    expect lost == lacking
  }
}

test "a passage doesn't keep time that its text got from the one it overlaps" {
  rules = rules_for(List.filled(4, (Pace.quiet, FrameCount(100))), [(1, 3, 100), (2, 4, 200)])
  expect planned(rules, 251) == [26, 25, 100, 100]
}

// A scene in which some texts may be short of their minimums, and many passages may be alike.
fn made_up_ad(seed: u64) -> Rules {
  var rng = random.new(seed)
  scene = made_up_scene(edit rng)
  step = 1 + 9 * rng.below(2)
  paces =
    scene.passages.map(passage => (passage.pace, FrameCount(Int(passage.frames).round_up(step))))
  texts = scene.readings.map(text => {
    can_grow = paces[text.first..text.end].any(((pace, _)) => pace != :protected)
    more = if can_grow and rng.below(3) == 0 { rng.below(80) } else { 0 }
    (text.first, text.end, Frame(text.minimum + more))
  })

  // One that's all protected has just one length, and any other is refused.
  can_change = paces.any(((pace, _)) => pace != :protected)
  rules_for(if can_change { paces } else { paces + [(:quiet, 1)] }, texts)
}

// A dozen lengths from the shortest up, which are closer together where time is tight.
fn some_lengths(rules: Rules) -> List<FrameCount> {
  shortest = shortest_length(rules)
  List.filled_by(12, step => FrameCount(shortest + step * step * 2))
}

// Whether one passage could pass `count` frames to another, with every text keeping its minimum.
fn can_pass(rules: Rules, lengths: [Int], giver: Int, taker: Int, count: Int) -> Bool {
  var after = copy lengths
  after[giver] -= count
  after[taker] += count
  after[giver] >= 1
    and rules.readings.all(text => after[text.first..text.end].sum() >= text.minimum)
}

test "no passage has a larger share than one of its pace that it could pass frames to" (seed: u64) {
  rules = made_up_ad(seed)
  for frames in some_lengths(rules) {
    lengths = planned(rules, frames)

    // Frames that are too few to go round some like passages may be put elsewhere, as rounding.
    timed = List.filled_by(lengths.size, index => {
      (rules.passages[index].pace, rules.passages[index].frames, lengths[index])
    })

    count = timed.map(one => timed.count(other => other == one)).max() else 1
    for giver, rich in rules.passages {
      for taker, poor in rules.passages {
        if rich.pace != poor.pace or rich.pace == :protected { continue }
        if can_pass(rules, lengths, giver, taker, count) {
          expect (lengths[giver] - count) * poor.frames < (lengths[taker] + 1) * rich.frames
        }
      }
    }
  }
}

test "no busy passage changes speed if a quiet one could make up for it" (seed: u64) {
  rules = made_up_ad(seed)
  for frames in some_lengths(rules) {
    lengths = planned(rules, frames)
    for busy, move in rules.passages {
      for quiet, rest in rules.passages {
        if move.pace != :busy or rest.pace != :quiet { continue }
        expect lengths[busy] >= move.frames or not can_pass(rules, lengths, quiet, busy, 1)
        expect lengths[busy] <= move.frames or not can_pass(rules, lengths, busy, quiet, 1)
      }
    }
  }
}

test "when lengthening, an overlap grows as far as it has to before a move is hurried" {
  rules =
    rules_for([(:busy, 50), (:quiet, 50), (:quiet, 50), (:quiet, 50)], [(1, 3, 200), (2, 4, 200)])
  expect planned(rules, 350) == [50, 100, 100, 100]
  expect planned(rules, 349) == [50, 99, 101, 99]
  expect planned(rules, 300) == [50, 50, 150, 50]
  expect planned(rules, 251) == [50, 1, 199, 1]
  expect planned(rules, 250) == [49, 1, 199, 1]
}

// The shortest length that hurries nothing. Each text in turn gets what it lacks in its last
// passage that can grow, which is where that counts for the most of those that end later.
fn shortest_unhurried(rules: Rules) -> Int {
  var lengths =
    rules.passages.map(passage => if passage.pace == :quiet { 1 } else { Int(passage.frames) })
  for text in rules.readings.sorted_by(reading => reading.end) {
    lacking = text.minimum - lengths[text.first..text.end].sum()
    last = rules.passages[..text.end].find_last_where(passage => passage.pace != :protected)
    if lacking > 0 { lengths[last else panic("a short text can grow")] += lacking }
  }

  lengths.sum()
}

test "more time hurries no move, if any timing of that length avoids it" (seed: u64) {
  rules = made_up_ad(seed)
  had = rules.passages.sum(passage => Int(passage.frames))
  enough = shortest_unhurried(rules)
  for frames in [had, had + 1, had + 20, enough - 1, enough, enough + 1, enough + 20] {
    if frames < max(had, shortest_length(rules)) { continue }
    lengths = planned(rules, frames)
    is_hurried = any index, passage in rules.passages {
      passage.pace == :busy and lengths[index] < passage.frames
    }

    expect is_hurried == (frames < enough)
  }
}

test "when lengthening, quiet passages give first, and a quiet overlap grows before a busy one" {
  rules = rules_for(
    [
      (:quiet, 10),
      (:quiet, 10),
      (:quiet, 10),
      (:quiet, 10),
      (:busy, 10),
      (:quiet, 10),
      (:quiet, 10),
    ],
    [(0, 2, 40), (1, 3, 40), (3, 5, 20), (4, 6, 20)],
  )
  expect planned(rules, 91) == [20, 20, 20, 10, 10, 10, 1]
  expect planned(rules, 81) == [10, 30, 10, 10, 10, 10, 1]
  expect planned(rules, 70) == [1, 39, 1, 8, 12, 8, 1]
}

fn parts_like_passages(rules: Rules, lengths: [Int]) -> Bool {
  any one, passage in rules.passages {
    any other, twin in rules.passages {
      (passage.pace, passage.frames) == (twin.pace, twin.frames) and lengths[one] != lengths[other]
    }
  }
}

// Every way to round the shares of `total` up or down, whatever they then add up to.
fn roundings(originals: [Int], total: Int) -> List<List<Int>> {
  var ways: List<List<Int>> = [[]]
  for frames in originals {
    (down, up) = (frames * total / originals.sum(), (frames * total).ceil_div(originals.sum()))
    ways = ways.flat_map(way => List.filled_by(up - down + 1, more => way + [down + more]))
  }

  ways
}

// Passages of one pace, in a few lengths. They're long enough that none is cut to a single frame.
fn made_up_twins(edit rng: random.Rng) -> Rules {
  pace = Pace.all[rng.below(2)]
  kinds = List.filled_by(2 + rng.below(3), _ => FrameCount(20 + rng.below(60)))
  rules_for(List.filled_by(4 + rng.below(5), _ => (pace, kinds[rng.below(kinds.size)])))
}

test "like passages are parted only if every rounding of the exact shares parts some" (seed: u64) {
  var rng = random.new(seed)
  rules = made_up_twins(edit rng)
  originals = rules.passages.map(passage => Int(passage.frames))
  for _ in 0..10 {
    frames = originals.sum() / 2 + rng.below(originals.sum())
    lengths = planned(rules, frames)
    ways = roundings(originals, frames)
      .filter(way => way.sum() == frames and not parts_like_passages(rules, way))

    // The usual rounding stays, unless it parts some and another way doesn't.
    is_longer = frames >= originals.sum()
    var usual = copy if is_longer { originals } else { originals.map(_ => 1) }
    most = if is_longer { originals.map(_ => frames) } else { originals }
    hand_out(edit usual, rules.passages, most, frames - usual.sum())
    if ways.is_empty() or not parts_like_passages(rules, usual) {
      expect lengths == usual
    } else {
      expect ways.has(lengths)
    }
  }
}

test "a text parts like passages only if its minimum calls for that" (seed: u64) {
  var rng = random.new(seed)
  twins = made_up_twins(edit rng)
  originals = twins.passages.map(passage => Int(passage.frames))
  for _ in 0..10 {
    frames = originals.sum() / 2 + rng.below(originals.sum())
    end = 1 + rng.below(originals.size - 1)
    share = originals[..end].sum() * frames / originals.sum()
    minimum = share - 2 + rng.below(if rng.below(2) == 0 { 4 } else { 20 })
    leaves_enough = originals[end..].all(own => own * (frames - minimum) >= originals[end..].sum())
    if not leaves_enough { continue }  // `roundings` doesn't know that each passage keeps a frame.

    rules = Rules { ..twins, readings: [Reading { first: 0, end, minimum }] }

    // If the text needs more than its share, its passages share its minimum, and the rest share
    // what's left.
    ways = if minimum <= share {
      roundings(originals, frames)
    } else {
      rests = roundings(originals[end..], frames - minimum)
      roundings(originals[..end], minimum).flat_map(way => rests.map(rest => way + rest))
    }

    // Busy passages give only the frames that are lacking, so none is hurried to slow another more.
    is_at_a_cost = twins.passages[0].pace == :busy
      and minimum > originals[..end].sum()
      and frames - minimum < originals[end..].sum()
    most = if is_at_a_cost { minimum } else { frames }
    valid = ways.filter(way => way.sum() == frames and minimum <= way[..end].sum() <= most)
    if valid.any(way => not parts_like_passages(rules, way)) {
      expect not parts_like_passages(rules, planned(rules, frames))
    }
  }
}
