// The whole job, from what remains of an animation and a length to a new animation.
part proofs/retiming

import ./animation { Animation }
import ./cutdown { CutDown, Reel }
import ./document { Document, FrameCount }
import ./editing { is_cut_and_retimed }
import ./pacing { Pacing, is_possible, protected_run_keeps_length }
import ./player { events_are_inside, is_event, is_protected, is_well_formed }
import ./promises { is_retiming }
import ./proofs/passages { agree, edges_are_events, has_its_frame, index_at, pacing_follows_edges }
import ./proofs/passages { pacing_of, starts_rise, text_ends_are_events }
import ./rewrite { Version }
import ./rules { Conflict, Rules, TextNeed, has_texts_on_edges }
import ./schedule
import ./survey { Mark, Passage, Survey, start_of }
import ./timing { Timing }

// The new animation, and how it came from the old one.
pub data Retiming { document: Document, timing: Timing, versions: List<List<Version>> }

pub fn retime(cut: CutDown, frames: FrameCount) -> Retiming fails Conflict {
  spec remains = cut.remains.animation.document
  claim if succeeds {
    last apply returned checked and result.document == checked.document
  }

  claim if succeeds {
    is_cut_and_retimed(cut.input.animation.document, cut.dropped, cut.smooth, result.document)
      and result.document.timelines[0].frames == frames
  }

  // A length is refused just when it's impossible, and for a reason that's true.
  claim succeeds == is_possible(remains, frames)
  claim if fails conflict { is_true_of(remains, cut.remains.survey, conflict, frames) }

  timing = choose_timing(cut.remains.animation, cut.remains.survey, frames)
  if cut.dropped.is_empty() { return apply(cut, timing, frames) }

  // What a cut leaves of a move has been rounded, and splitting that at a protected edge would
  // round it twice. Now that those edges are known, it's cut and split straight from the input.
  recut = cut.without(cut.dropped, timing)
  apply(recut, carry_over(timing, recut.remains.value, frames), frames)
}

// The same timing, for another animation with the same events.
fn carry_over(timing: Timing, reel: Reel, frames: FrameCount) -> Timing {
  claim result.document == reel.animation.document

  spec document = reel.animation.document
  passages = reel.survey.passages
  edges = [0] + passages.map(passage => Int(timing.new_frame(passage.end())))
  proof texts_are_on_edges(document, reel.survey)
  rules = Rules.of(reel.survey)
  if not rules.allow(edges, frames) { panic("keyframes at protected edges add no events") }

  proof timing_gives_pacing(document, reel.survey, rules, edges, frames)
  spec pacing = pacing_of(passages, edges)
  Timing(passages, edges, proof_only(document), proof_only(pacing))
}

fn apply(cut: CutDown, take timing: Timing, frames: FrameCount) -> Retiming {
  proved require timing.document == cut.remains.animation.document
  claim is_deliverable(result.document, cut.remains.survey, frames)
  claim is_retiming(cut.remains.animation.document, result.document, result.timing.pacing)
    and result.document.timelines[0].frames == frames

  versions = rewrite.versions_of(cut, timing)
  document = rewrite.assemble(cut.remains.animation, versions, timing)
  if not is_deliverable(document, cut.remains.survey, frames) {
    panic("the new animation keeps every rule")
  }

  proof rewrite.versions_make_a_retiming(document, versions, timing)
  Retiming { document, timing, versions }
}

// Whether what a refusal says is true of the document itself.
pub spec fn is_true_of(
  document: Document,
  survey: Survey,
  conflict: Conflict,
  frames: Int,
) -> Bool {
  match conflict {
    :text_is_pinned(index) => survey.texts.get(index) is some(text)
      and text.end - text.start < text.minimum
      and every frame in text.start..text.end { is_protected(document, frame) }
    :all_is_protected => document.timelines.first() is some(main)
      and main.frames < frames
      and every frame in 0..main.frames { is_protected(document, frame) }
    :too_short(shortest) => frames < shortest.frames
      and is_possible(document, shortest.frames)
      and (any rules: Rules { rules.are_for(survey) and rules.are_accounted_for(shortest) })
      and every pacing: Pacing {
        if suits_named(pacing, document, survey, shortest.texts) {
          pacing.length(document) >= shortest.frames
        }
      }
  }
}

// Whether a pacing keeps the rules, leaving out each text that isn't in `named`.
spec fn suits_named(pacing: Pacing, document: Document, survey: Survey, named: [TextNeed]) -> Bool {
  pacing.keeps_order(document) and pacing.keeps_speed(document) and every need in named {
    survey.texts.get(need.text) is some(text)
      and pacing.distance(text.start, text.end) >= text.minimum
  }
}

pub fn choose_timing(animation: Animation, survey: Survey, frames: FrameCount) -> Timing
    fails Conflict {
  proved require survey.describes(animation.document)
  claim if succeeds {
    result.document == animation.document and result.pacing.length(animation.document) == frames
  }

  claim succeeds == is_possible(animation.document, frames)
  claim if fails conflict { is_true_of(animation.document, survey, conflict, frames) }

  spec document = animation.document
  proof texts_are_on_edges(document, survey)
  rules = Rules.of(survey)
  edges = schedule.plan(rules, frames) catch conflict {
    proof conflict_is_true(document, survey, rules, conflict, frames)
    prove every pacing: Pacing {
      if pacing.keeps_rules(document) { pacing.length(document) != frames }
    } by {
      pacing_gives_timing(document, survey, rules, pacing)
    }

    fail conflict
  }

  proof timing_gives_pacing(document, survey, rules, edges, frames)
  spec pacing = pacing_of(survey.passages, edges)
  Timing(survey.passages, edges, proof_only(document), proof_only(pacing))
}

// A last look at the finished document, which relies on nothing that the timing said. It needn't
// look at the keyframes, which are proved to follow the timing.
pub fn is_deliverable(document: Document, before: Survey, frames: FrameCount) -> Bool {
  claim if result {
    is_well_formed(document) and document.timelines[0].frames == frames
  }

  animation = Animation(document) catch _ { return false }
  after = Survey.of(animation)
  animation.frames() == frames
    and agree_on(after.texts, before.texts, texts => texts.size)
    and after.texts.all(text => text.frames() >= text.minimum)
    and agree_on(after.protections, before.protections, marks => marks.map(mark => mark.frames()))
}

// Cuts can leave two appearances of a clip alike and at the same frame. They then share a timeline,
// and a survey counts them as one.
fn agree_on<T: Equal>(after: [Mark], before: [Mark], measure: fn([Mark]) -> T) -> Bool {
  measure(after) == measure(before) or measure(distinct(after)) == measure(distinct(before))
}

fn distinct(marks: [Mark]) -> List<Mark> {
  Set.of(marks.map(mark => Mark { ..mark, timeline: "" })).keys()
}
