// Looks for a way to round the passages' exact shares that gives like passages the same length.
import ./balancing { balance, rules_within }
import ./exact { Pool, Share, exact_shares }
import ./rules { Rules }
import ./search { find_rounding }
import ./survey { Kind }

// Returns lengths with the same total, which are these ones unless others part fewer.
pub fn round_alike(rules: Rules, take lengths: List<Int>) -> List<Int> {
  parted = count_parted(rules, lengths)
  if parted == 0 { return lengths }

  fair = balance(rules, lengths, :to_next_in_line)
  pools = exact_shares(rules, fair)
  rounded = find_rounding(rules, pools.flat_map(pool => pool.shares), fair)
    else round_each_pool(rules, pools, fair)
  if count_parted(rules, rounded) < parted { rounded } else { lengths }
}

// How many more lengths there are than there would be if no like passages differed.
fn count_parted(rules: Rules, lengths: [Int]) -> Int {
  var kinds = Set<Kind>(), versions = Set<(Kind, Int)>()
  for index, passage in rules.passages {
    kinds.add(passage.kind())
    versions.add((passage.kind(), lengths[index]))
  }

  versions.size - kinds.size
}

// Texts may part some like passages whatever the rounding. Those in one pool can still be kept
// together, if that pool's own frames allow it.
fn round_each_pool(rules: Rules, pools: [Pool], take lengths: List<Int>) -> List<Int> {
  for pool in pools {
    kinds = pool.shares.chunks_by(share => rules.passages[share.index].kind())
    if kinds.all(like => like.all(share => lengths[share.index] == lengths[like[0].index])) {
      continue
    }

    (first, end) = (pool.reach.first, pool.reach.end)
    shares = pool.shares.map(share => Share { ..share, index: share.index - first })
    inside = rules_within(rules, lengths, pool.reach)
    rounded = find_rounding(inside, shares, lengths[first..end]) else continue
    for at, length in rounded { lengths[first + at] = length }
  }

  // A text that runs out of a pool may have gained a frame to spare.
  balance(rules, lengths)
}
