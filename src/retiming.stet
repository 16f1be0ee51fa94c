// The whole job, from what remains of an animation and a length to a new animation.
part proofs/retiming

import ./animation { Animation }
import ./cutdown { CutDown, Reel }
import ./document { Document, FrameCount }
import ./editing { is_cut_and_retimed }
import ./pacing { Pacing, is_possible, protected_run_keeps_length }
import ./player { events_are_inside, is_event, is_protected, is_well_formed }
import ./promises { is_retiming }
import ./proofs/passages { agree, edges_are_events, has_its_frame, index_at, pacing_follows_edges }
import ./proofs/passages { pacing_of, starts_rise, text_ends_are_events }
import ./rewrite { Version }
import ./rules { Conflict, Rules, TextNeed, has_texts_on_edges }
import ./schedule
import ./survey { Mark, Passage, Survey, TextMark, start_of }
import ./timing { Timing }

// The new animation, and how it came from the old one.
pub data Retiming { document: Document, timing: Timing, versions: List<List<Version>> }

pub fn retime(cut: CutDown, frames: FrameCount) -> Retiming fails Conflict {
  spec remains = cut.remains.animation.document
  claim if succeeds {
    last apply returned checked and result.document == checked.document
  }

  claim if succeeds {
    is_cut_and_retimed(cut.input.animation.document, cut.dropped, cut.smooth, result.document)
      and result.document.timelines[0].frames == frames
  }

  // A length is refused just when it's impossible, and for a reason that's true.
  claim succeeds == is_possible(remains, frames)
  claim if fails conflict { is_true_of(remains, cut.remains.survey, conflict, frames) }

  timing = choose_timing(cut.remains.value, frames)
  if cut.dropped.is_empty() { return apply(cut, timing, frames) }

  split = cut.split_for(timing)
  apply(split, carry_over(timing, split.remains.value, frames), frames)
}

// The same timing, for another animation with the same events.
fn carry_over(timing: Timing, reel: Reel, frames: FrameCount) -> Timing {
  claim result.document == reel.animation.document

  edges = [0] + reel.survey.passages.map(passage => Int(timing.new_frame(passage.end())))
  rules = rules_of(reel)
  if not rules.allow(edges, frames) { panic("keyframes at protected edges add no events") }
  timing_from(reel, rules, edges, frames)
}

fn apply(cut: CutDown, take timing: Timing, frames: FrameCount) -> Retiming {
  proved require timing.document == cut.remains.animation.document
  claim is_deliverable(result.document, cut.remains.survey, frames)
  claim is_retiming(cut.remains.animation.document, result.document, result.timing.pacing)
    and result.document.timelines[0].frames == frames

  versions = rewrite.versions_of(cut, timing)
  document = rewrite.assemble(cut.remains.animation, versions, timing)
  if not is_deliverable(document, cut.remains.survey, frames) {
    panic("the new animation keeps every rule")
  }

  proof rewrite.versions_make_a_retiming(document, versions, timing)
  Retiming { document, timing, versions }
}

// Whether what a refusal says is true of the document itself.
pub spec fn is_true_of(
  document: Document,
  survey: Survey,
  conflict: Conflict,
  frames: Int,
) -> Bool {
  match conflict {
    :text_is_pinned(index) => survey.texts.get(index) is some(text)
      and text.span.end - text.span.start < text.minimum
      and every frame in text.span.start..text.span.end { is_protected(document, frame) }
    :all_is_protected => document.timelines.first() is some(main)
      and main.frames < frames
      and every frame in 0..main.frames { is_protected(document, frame) }
    :too_short(shortest) => frames < shortest.frames
      and is_possible(document, shortest.frames)
      and (any rules: Rules { rules.are_for(survey) and rules.are_accounted_for(shortest) })
      and every pacing: Pacing {
        if suits_named(pacing, document, survey, shortest.texts) {
          pacing.length(document) >= shortest.frames
        }
      }
  }
}

// Whether a pacing keeps the rules, leaving out each text that isn't in `named`.
spec fn suits_named(pacing: Pacing, document: Document, survey: Survey, named: [TextNeed]) -> Bool {
  pacing.keeps_order(document) and pacing.keeps_speed(document) and every need in named {
    survey.texts.get(need.text) is some(text)
      and pacing.distance(text.span.start, text.span.end) >= text.minimum
  }
}

pub fn choose_timing(reel: Reel, frames: FrameCount) -> Timing fails Conflict {
  spec document = reel.animation.document
  claim if succeeds {
    result.document == document and result.pacing.length(document) == frames
  }

  claim succeeds == is_possible(document, frames)
  claim if fails conflict { is_true_of(document, reel.survey, conflict, frames) }

  rules = rules_of(reel)
  edges = schedule.plan(rules, frames) catch conflict {
    proof conflict_is_true(document, reel.survey, rules, conflict, frames)
    prove every pacing: Pacing {
      if pacing.keeps_rules(document) { pacing.length(document) != frames }
    } by {
      pacing_gives_edges(document, reel.survey, rules, pacing)
    }

    fail conflict
  }

  timing_from(reel, rules, edges, frames)
}

fn rules_of(reel: Reel) -> Rules {
  claim result.are_for(reel.survey)

  proof texts_are_on_edges(reel.animation.document, reel.survey)
  Rules.of(reel.survey)
}

// The timing that starts each of the reel's passages at its edge.
fn timing_from(reel: Reel, rules: Rules, edges: [Int], frames: FrameCount) -> Timing {
  proved require rules.are_for(reel.survey) and rules.are_kept(edges, frames)
  spec document = reel.animation.document
  claim result.document == document and result.pacing.length(document) == frames
  claim is_possible(document, frames)

  proof edges_give_pacing(document, reel.survey, rules, edges, frames)
  spec pacing = pacing_of(reel.survey.passages, edges)
  Timing(reel.survey.passages, edges, proof_only(document), proof_only(pacing))
}

// A last look at the finished document, which relies on nothing that the timing said. It needn't
// look at the keyframes, which are proved to follow the timing.
pub fn is_deliverable(document: Document, before: Survey, frames: FrameCount) -> Bool {
  claim if result {
    is_well_formed(document) and document.timelines[0].frames == frames
  }

  animation = Animation(document) catch _ { return false }
  after = Survey.of(animation)
  animation.frames() == frames
    and agree_on(after.texts, before.texts, distinct_texts, texts => texts.size)
    and after.texts.all(text => text.span.frames() >= text.minimum)
    and agree_on(
      after.protections,
      before.protections,
      distinct_spans,
      marks => marks.map(mark => mark.frames()),
    )
}

// Cuts can leave two appearances of a clip alike and at the same frame. They then share a timeline,
// and a survey counts them as one.
fn agree_on<M, T: Equal>(
  after: [M],
  before: [M],
  distinct: fn([M]) -> List<M>,
  measure: fn([M]) -> T,
) -> Bool {
  measure(after) == measure(before) or measure(distinct(after)) == measure(distinct(before))
}

fn distinct_texts(texts: [TextMark]) -> List<TextMark> {
  Set.of(texts.map(text => TextMark { ..text, span: Mark { ..text.span, timeline: "" } })).keys()
}

fn distinct_spans(marks: [Mark]) -> List<Mark> {
  Set.of(marks.map(mark => Mark { ..mark, timeline: "" })).keys()
}
