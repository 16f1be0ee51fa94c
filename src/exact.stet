// Works out the shares that the passages would have if frames could be divided.
import ./balancing { Stretch, keep_frames_under }
import ./rules { Reading, Rules, edges_of }
import ./survey { Pace }

// A passage's share is counted in parts of a frame, and rounded up. One that isn't a whole number
// of frames is at least a 65,535th from being so, and still rounds either way as it should.
pub data Share { index: Size, parts: Int }

const parts_per_frame = 1 << 30

pub fn Share.rounded_down(self) -> Int { @parts / parts_per_frame }

pub fn Share.rounded_up(self) -> Int { @parts.ceil_div(parts_per_frame) }

// Passages of one pace that share their frames in proportion, from the shortest to the longest.
// Texts keep those frames within `reach`.
pub data Pool { reach: Stretch, shares: List<Share> }

// Spreads the frames that each pace has in fair lengths, and returns the pools, narrowest first.
pub fn exact_shares(rules: Rules, lengths: [Int]) -> List<Pool> {
  texts = texts_at_minimum(rules, lengths)
  pools = pools_of(:quiet, rules, texts, lengths) + pools_of(:busy, rules, texts, lengths)
  pools.sorted_by(pool => pool.reach.size())
}

// The texts that have just their minimums, or so little more that rounding could have left it. Such
// frames may be needed by a text that runs in or out of this one, and then it doesn't count.
fn texts_at_minimum(rules: Rules, lengths: [Int]) -> List<Reading> {
  edges = edges_of(lengths)
  near = rules.readings.filter(text => text.spare_frames(edges) <= text.end - text.first)
  near.filter(text => {
    text.spare_frames(edges) == 0
      or not near.any(other => hands_over(text, other) or hands_over(other, text))
  })
}

fn hands_over(going: Reading, coming: Reading) -> Bool {
  going.first < coming.first < going.end < coming.end
}

// Any of `texts` that would fall short is held at its minimum. That leaves less for the rest, so
// other texts may fall short in their turn. Passages of any other pace keep their lengths.
fn pools_of(pace: Pace, rules: Rules, texts: [Reading], take lengths: List<Int>) -> List<Pool> {
  var reaches = List.filled(lengths.size, Stretch { first: 0, end: lengths.size })
  var given_back = Map<Stretch, Int>(), parts = lengths.map(length => length * parts_per_frame)
  var unheld = Set.of(texts)
  loop {
    pools = passages_of(pace, rules, 0, lengths.size)
      .group_by(index => reaches[index])
      .map((reach, members) => {
        frames = members.sum(index => lengths[index]) + (given_back.get(reach) else 0)
        Pool { reach, shares: share_exactly(rules, members, frames) }
      })

    for pool in pools {
      for share in pool.shares { parts[share.index] = share.parts }
    }

    short = furthest_short(unheld.keys(), edges_of(parts))
    if short.is_empty() { return pools }

    // No two of these are up at once, so what one gives back doesn't change another's spare frames.
    edges = edges_of(lengths)
    for text in short {
      // What it has beyond its minimum goes back to a pool that runs out of it.
      spare = text.spare_frames(edges)
      richest = passages_of(pace, rules, text.first, text.end)
        .filter(index => reaches[index].first < text.first or text.end < reaches[index].end)
        .max_by(index => lengths[index] * parts_per_frame - parts[index])
      if richest is some(index) {
        lengths[index] -= spare
        given_back.get_or_insert(reaches[index], 0) += spare
      }

      keep_frames_under(text, edit reaches)
      unheld.swap_remove(text)
    }
  }
}

fn passages_of(pace: Pace, rules: Rules, first: Size, end: Size) -> List<Size> {
  List
    .filled_by(end - first, at => Size(first + at))
    .filter(index => rules.passages[index].pace == pace)
}

// Returns the texts that lack the most in all, with no two up at once. What those get may be enough
// for the others. `edges` are in parts of a frame.
fn furthest_short(texts: [Reading], edges: [Int]) -> List<Reading> {
  // For each edge, the most that texts before it can lack, and the one of them that ends there.
  var lacking = List.filled(edges.size, 0), ending: List<Reading?> = List.filled(edges.size, none)
  by_end = texts.group_by(text => Int(text.end))
  for end in 1..edges.size {
    lacking[end] = lacking[end - 1]
    for text in by_end.get(end) else [] {
      total =
        lacking[text.first] + text.minimum * parts_per_frame - (edges[end] - edges[text.first])
      if total > lacking[end] {
        lacking[end] = total
        ending[end] = text
      }
    }
  }

  var found = List<Reading>(), edge = edges.size - 1
  while edge > 0 {
    if ending[edge] is some(text) { found.push(text) }
    edge = ending[edge]?.first else (edge - 1)
  }

  found
}

// A passage whose share would be under a frame keeps one, and the longer ones share what's left.
fn share_exactly(rules: Rules, members: [Size], frames: Int) -> List<Share> {
  var has = frames, had = members.sum(index => Int(rules.passages[index].frames))
  var shares = List<Share>()
  for index in members.sorted_by(member => rules.passages[member].frames) {
    own = Int(rules.passages[index].frames)
    if own * has < had {
      shares.push(Share { index, parts: parts_per_frame })
      has -= 1
      had -= own
    } else {
      shares.push(Share { index, parts: (own * has * parts_per_frame).ceil_div(had) })
    }
  }

  shares
}
