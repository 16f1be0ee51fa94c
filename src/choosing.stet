// Chooses which of the optional scenes to drop.
import ./cutdown { CutDown }
import ./document { FrameCount, Scene }
import ./rules { Rules }
import ./schedule

pub data BadName { message: Text }

// Each try drops all of `unwanted`, and the first so many of `spare`.
pub data Tries { unwanted: List<Scene>, spare: List<Scene> }

pub fn Tries.new(scenes: [Scene], keep: [Text], drop: [Text]) -> Tries {
  known = Set.of(scenes.map(scene => scene.name))
  (kept, dropped) = (Set.of(keep), Set.of(drop))
  for name in keep + drop {
    if not known.has(name) {
      fail BadName { message: "no optional scene is named \"{name}\"" }
    }

    if kept.has(name) and dropped.has(name) {
      fail BadName { message: "scene \"{name}\" is given to both --keep and --drop" }
    }
  }

  Tries {
    unwanted: scenes.filter(scene => dropped.has(scene.name)),
    spare: scenes.filter(scene => not dropped.has(scene.name) and not kept.has(scene.name)),
  }
}

fn Tries.cut(self, whole: CutDown, count: Size) -> CutDown {
  whole.without(@unwanted + @spare[..count])
}

// Returns the try to retime, or if none can reach the length, the one to refuse.
pub fn Tries.choose(self, whole: CutDown, frames: FrameCount) -> CutDown {
  if @spare.is_empty() { return @cut(whole, 0) }

  // Dropping more doesn't always help, as when it leaves a text too short, so no try is skipped.
  var outcomes = List<Outcome>()
  for count in 0..@spare.size + 1 {
    cut = @cut(whole, count)
    outcome = outcome_of(cut, frames)
    if outcome is :unhurried { return cut }
    outcomes.push(outcome)
  }

  @cut(whole, next_best(outcomes))
}

// Whether a try reaches the length, and how. `shortest` is none if it can't have any length.
type Outcome = unhurried | hurried | refused(shortest: Int?)

fn outcome_of(cut: CutDown, frames: FrameCount) -> Outcome {
  survey = cut.remains.survey
  edges = schedule.plan(Rules.of(survey), frames) catch conflict {
    return match conflict {
      :too_short(shortest) => :refused(shortest.frames)
      :all_is_protected => :refused(cut.remains.animation.frames())
      :text_is_pinned(_) => :refused(none)
    }
  }

  is_hurried = any index, passage in survey.passages {
    passage.pace is :busy and edges[index + 1] - edges[index] < passage.frames
  }

  if is_hurried { :hurried } else { :unhurried }
}

// The last try that reaches the length, or else the earliest of those that can get shortest.
fn next_best(outcomes: [Outcome]) -> Size {
  if outcomes.find_last_where(outcome => outcome is :hurried) is some(last) { return last }

  shortest = outcomes.filter_map(outcome => if outcome is :refused(frames) { frames } else { none })
  outcomes.find(:refused(shortest.min())) else panic("every try was refused")
}
