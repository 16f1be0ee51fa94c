// Searches for a way to round each exact share up or down that parts no like passages.
import ./balancing { must_neglect_a_rank }
import ./exact { Share }
import ./rules { Limits, Rules, edges_of }
import ./survey { Kind }

// Like passages, and the least and the most that all of their shares can be rounded to.
data Group { members: List<Size>, least: Int, most: Int }

// The groups come in the order of their first shares.
fn group_alike(rules: Rules, shares: [Share]) -> List<Group> {
  var groups = Map<Kind, Group>()
  for share in shares {
    (least, most) = (share.rounded_down(), share.rounded_up())
    kind = rules.passages[share.index].kind()
    edit group = groups.get_or_insert(kind, Group { members: [], least, most })
    group.members.push(share.index)
    group.least = max(group.least, least)
    group.most = min(group.most, most)
  }

  groups.values()
}

// Texts can make a search take exponential time, so it gives up after this many dead ends. Without
// texts there are none.
const most_dead_ends = 1000

// The groups that can be rounded either way are decided in turn, and `limits` has what's left open.
type Search {
  open: List<Group>,
  limits: Limits,
  last_start: List<Int>,  // see `last_starts`
  dead_ends: Size = 0,
}

// Returns `lengths` with each of these shares rounded up or down so as to part no like passages.
pub fn find_rounding(rules: Rules, shares: [Share], lengths: [Int]) -> List<Int>? {
  groups = group_alike(rules, shares)
  if groups.any(group => group.least > group.most) { return none }

  var limits = Limits { least: copy lengths, most: copy lengths }
  for group in groups { group.set_in(edit limits, group.least, group.most) }
  extra = try Size.of(lengths.sum() - limits.least.sum())
  open = groups.filter(group => group.least < group.most)
  last_start = last_starts(open, extra)
  var search = Search { open, limits, last_start }
  if search.finish(rules, lengths, 0, extra) { search.limits.least } else { none }
}

fn Group.set_in(self, edit limits: Limits, least: Int, most: Int) {
  for index in @members {
    limits.least[index] = least
    limits.most[index] = most
  }
}

// For each count up to `most`, the last position from which some of the groups have just that many
// members among them, or -1 if none do.
fn last_starts(groups: [Group], most: Size) -> List<Int> {
  var starts = List.filled(most + 1, -1)
  starts[0] = groups.size
  for at, group in reverse groups {
    for count in group.members.size..=most {
      if starts[count] < 0 and starts[count - group.members.size] > at { starts[count] = at }
    }
  }

  starts
}

// Decides the groups from `at` on, rounding up just `extra` passages, or returns false if it can't.
// A group is first tried at the length that it has in `lengths`.
fn Search.finish(edit self, rules: Rules, lengths: [Int], at: Size, extra: Int) -> Bool {
  if extra < 0 or @last_start[extra] < at or @dead_ends == most_dead_ends { return false }
  if not could_replace(rules, @limits, lengths) {
    @dead_ends += 1
    return false
  }

  group = @open.get(at) else return true
  is_up = lengths[group.members[0]] >= group.most
  for length in if is_up { [group.most, group.least] } else { [group.least, group.most] } {
    group.set_in(edit @limits, length, length)
    taken = (length - group.least) * group.members.size
    if @finish(rules, lengths, at + 1, extra - taken) { return true }
  }

  group.set_in(edit @limits, group.least, group.most)
  false
}

// Whether lengths within `limits` might give each text its minimum, hurry no more than `lengths`
// does, and leave no frame due to an earlier rank. Once the limits meet, they do.
fn could_replace(rules: Rules, limits: Limits, lengths: [Int]) -> Bool {
  latest = edges_of(limits.most)
  rules.readings.all(text => text.spare_frames(latest) >= 0)
    and frames_hurried(rules, limits.most) <= frames_hurried(rules, lengths)
    and not must_neglect_a_rank(rules, limits)
}

fn frames_hurried(rules: Rules, lengths: [Int]) -> Int {
  var frames = 0
  for index, passage in rules.passages {
    if passage.pace is :busy { frames += max(passage.frames - lengths[index], 0) }
  }

  frames
}
