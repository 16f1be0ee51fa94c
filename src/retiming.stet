// The whole job, from an animation and a length to a new animation.
import ./animation { Animation }
import ./document { Document, FrameCount }
import ./rewrite { Version }
import ./rules { Conflict, Rules }
import ./schedule
import ./survey { Survey }
import ./timing { Timing }

// The new animation, and how it came from the old one.
pub data Retiming { document: Document, timing: Timing, versions: List<List<Version>> }

// `survey` is the animation's own.
pub fn retime(animation: Animation, survey: Survey, frames: FrameCount) -> Retiming fails Conflict {
  claim if succeeds { is_deliverable(result.document, survey, frames) }
  claim if succeeds { result.document.fps == animation.document.fps }
  claim every edges: List<Int> {
    if Rules.of(survey).are_kept(edges, frames) { succeeds }
  }

  timing = Timing(survey.passages, schedule.plan(Rules.of(survey), frames))
  versions = rewrite.versions_of(animation, survey.appearances, timing)
  document = rewrite.assemble(animation, versions)
  if not is_deliverable(document, survey, frames) { panic("the new animation keeps every rule") }

  Retiming { document, timing, versions }
}

// A last look at the finished document, which relies on nothing that the timing said.
pub fn is_deliverable(document: Document, before: Survey, frames: FrameCount) -> Bool {
  claim if result { document.timelines[0].frames == frames }

  animation = Animation(document) catch _ { return false }
  after = Survey.of(animation)
  animation.frames() == frames
    and after.texts.size == before.texts.size
    and after.texts.all(text => text.frames() >= text.minimum)
    and after.protections.map(mark => mark.frames())
      == before.protections.map(mark => mark.frames())
}
