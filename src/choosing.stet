// Chooses which of the optional scenes to drop.
import ./cutdown { CutDown }
import ./document { FrameCount, Scene }
import ./editing { is_out_of_reach, spare_scenes }
import ./pacing { is_possible }
import ./retiming { choose_timing }

pub data BadName { message: Text }

// Each try drops all of `unwanted`, and the first so many of `spare`.
pub data Tries { unwanted: List<Scene>, spare: List<Scene> }

pub fn Tries.new(scenes: [Scene], keep: [Text], drop: [Text]) -> Tries {
  claim if succeeds {
    (every name in keep { not drop.has(name) })
      and result.unwanted == scenes.filter(scene => drop.has(scene.name))
      and result.spare == spare_scenes(scenes, keep, drop)
  }

  known = Set.of(scenes.map(scene => scene.name))
  (kept, dropped) = (Set.of(keep), Set.of(drop))
  for name in keep + drop {
    if not known.has(name) {
      fail BadName { message: "no optional scene is named \"{name}\"" }
    }

    if kept.has(name) and dropped.has(name) {
      fail BadName { message: "scene \"{name}\" is given to both --keep and --drop" }
    }
  }

  Tries {
    unwanted: scenes.filter(scene => dropped.has(scene.name)),
    spare: scenes.filter(scene => not dropped.has(scene.name) and not kept.has(scene.name)),
  }
}

fn Tries.cut(self, whole: CutDown, count: Size) -> CutDown {
  whole.without(@unwanted + @spare[..count])
}

// Returns the try to retime, or if none can reach the length, the one to refuse.
pub fn Tries.choose(self, whole: CutDown, frames: FrameCount) -> CutDown {
  spec input = whole.input.animation.document
  claim result.input.animation.document == input and result.smooth == whole.smooth
  claim any count in 0..=@spare.size { result.dropped == @unwanted + @spare[..count] }
  claim is_possible(result.remains.animation.document, frames) or every count in 0..=@spare.size {
    is_out_of_reach(input, @unwanted + @spare[..count], whole.smooth, frames)
  }

  if @spare.is_empty() { return @cut(whole, 0) }

  // Dropping more doesn't always help, as when it leaves a text too short, so no try is skipped.
  var last_reached: CutDown? = none, shortest = List<Int?>()
  for count in 0..@spare.size + 1 {
    invariant match last_reached {
      some(reached) => reached.input.animation.document == input
        and reached.smooth == whole.smooth
        and is_possible(reached.remains.animation.document, frames)
        and any done in 0..count { reached.dropped == @unwanted + @spare[..done] }
      none => every done in 0..count {
        is_out_of_reach(input, @unwanted + @spare[..done], whole.smooth, frames)
      }
    }

    cut = @cut(whole, count)
    match outcome_of(cut, frames) {
      :unhurried => return cut
      :hurried => last_reached = cut
      :refused(length) => shortest.push(length)
    }
  }

  last_reached else @cut(whole, earliest_shortest(shortest))
}

// Whether a try reaches the length, and how. `shortest` is none if it can't have any length.
type Outcome = unhurried | hurried | refused(shortest: Int?)

fn outcome_of(cut: CutDown, frames: FrameCount) -> Outcome {
  claim (result is :refused(_)) != is_possible(cut.remains.animation.document, frames)

  timing = choose_timing(cut.remains.value, frames) catch conflict {
    return match conflict {
      :too_short(shortest) => :refused(shortest.frames)
      :all_is_protected => :refused(cut.remains.animation.frames())
      :text_is_pinned(_) => :refused(none)
    }
  }

  is_hurried = cut.remains.survey.passages.any(passage => {
    passage.pace is :busy and timing.distance(passage.start, passage.end()) < passage.frames
  })

  if is_hurried { :hurried } else { :unhurried }
}

fn earliest_shortest(lengths: [Int?]) -> Size {
  lengths.find(lengths.filter_map(length => length).min()) else panic("there's always a try")
}
