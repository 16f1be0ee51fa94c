// Slow, plain models of how time may be shared. They call nothing of the program's, and have to
// stay apart from it, or one slip would change both.
import ./rules { Rules }

// Tries every way to divide `frames` among the passages, and returns the lengths that keep the
// spec's rules.
pub fn valid_lengths(rules: Rules, frames: Int) -> List<List<Int>> {
  var ways: List<List<Int>> = [[]]
  for passage in rules.passages {
    var longer = List<List<Int>>()
    for lengths in ways {
      for length in 1..=frames - lengths.sum() {
        if passage.pace != :protected or length == passage.frames {
          longer.push(lengths + [length])
        }
      }
    }

    ways = longer
  }

  ways.filter(lengths => {
    lengths.sum() == frames
      and rules.readings.all(text => lengths[text.first..text.end].sum() >= text.minimum)
  })
}

// The shortest length that hurries nothing. Each text in turn gets what it lacks in its last
// passage that can grow, which is where that counts for the most of those that end later.
pub fn shortest_unhurried(rules: Rules) -> Int {
  var lengths =
    rules.passages.map(passage => if passage.pace == :quiet { 1 } else { Int(passage.frames) })
  for text in rules.readings.sorted_by(reading => reading.end) {
    lacking = text.minimum - lengths[text.first..text.end].sum()
    last = rules.passages[..text.end].find_last_where(passage => passage.pace != :protected)
    if lacking > 0 { lengths[last else panic("a short text can grow")] += lacking }
  }

  lengths.sum()
}

// Every way to round the shares of `total` up or down, whatever they then add up to.
pub fn roundings(originals: [Int], total: Int) -> List<List<Int>> {
  var ways: List<List<Int>> = [[]]
  for frames in originals {
    (down, up) = (frames * total / originals.sum(), (frames * total).ceil_div(originals.sum()))
    ways = ways.flat_map(way => List.filled_by(up - down + 1, more => way + [down + more]))
  }

  ways
}

// Whether it's not so that one passage grew while another shrank.
pub fn goes_one_way(originals: [Int], lengths: [Int]) -> Bool {
  (every index, length in lengths { length <= originals[index] })
    or (every index, length in lengths { length >= originals[index] })
}

pub fn spares_busy(rules: Rules, lengths: [Int]) -> Bool {
  every index, passage in rules.passages {
    passage.pace != :busy or lengths[index] == passage.frames
  }
}

// Whether one text is going and another coming in this passage. Only then does a frame count for
// more there than it could anywhere else.
pub fn is_handover(rules: Rules, passage: Int) -> Bool {
  rules.readings.any(going => {
    rules.readings.any(coming => going.first < coming.first <= passage < going.end < coming.end)
  })
}

// Whether one passage could pass `count` frames to another, with every text keeping its minimum.
pub fn can_pass(rules: Rules, lengths: [Int], giver: Int, taker: Int, count: Int) -> Bool {
  var after = copy lengths
  after[giver] -= count
  after[taker] += count
  after[giver] >= 1
    and rules.readings.all(text => after[text.first..text.end].sum() >= text.minimum)
}

pub fn parts_like_passages(rules: Rules, lengths: [Int]) -> Bool {
  any one, passage in rules.passages {
    any other, twin in rules.passages {
      (passage.pace, passage.frames) == (twin.pace, twin.frames) and lengths[one] != lengths[other]
    }
  }
}
