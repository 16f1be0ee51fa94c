// The lemmas that only the proofs in retiming.stet use.
part of retiming

spec fn belong_together(document: Document, survey: Survey, rules: Rules) -> Bool {
  is_well_formed(document) and survey.describes(document) and rules.are_for(survey)
}

proof fn texts_are_on_edges(document: Document, survey: Survey) {
  require is_well_formed(document) and survey.describes(document)
  claim has_texts_on_edges(survey)

  spec passages = survey.passages
  prove every text in survey.texts {
    start_of(passages, index_at(passages, text.span.start)) == text.span.start
      and start_of(passages, index_at(passages, text.span.end)) == text.span.end
  } by {
    text_ends_are_events(document, text)
    has_its_frame(document, passages, text.span.start)
  }
}

proof fn edges_give_pacing(
  document: Document,
  survey: Survey,
  rules: Rules,
  edges: [Int],
  frames: Int,
) {
  require belong_together(document, survey, rules) and rules.are_kept(edges, frames)

  spec pacing = pacing_of(survey.passages, edges)
  claim agree(survey.passages, edges, pacing)
  claim pacing.keeps_rules(document) and pacing.length(document) == frames

  spec passages = survey.passages
  pacing_follows_edges(passages, edges, document.timelines[0].frames)
  starts_rise(passages, document.timelines[0].frames)
  prove every later in 0..edges.size {
    every earlier in 0..later { edges[earlier] < edges[later] }
  }

  prove every frame: Int {
    if is_event(document, frame) { start_of(passages, index_at(passages, frame)) == frame }
  }

  prove every frame: Int {
    if is_protected(document, frame) { pacing.at(frame + 1) == pacing.at(frame) + 1 }
  } by {
    events_are_inside(document, frame)
  }

  prove every mark in survey.texts {
    pacing.distance(mark.span.start, mark.span.end) >= mark.minimum
  }
}

spec fn edges_in(passages: [Passage], pacing: Pacing) -> List<Int> {
  range_list(0, passages.size + 1).map(index => pacing.at(start_of(passages, index)))
}

proof fn pacing_gives_edges(document: Document, survey: Survey, rules: Rules, pacing: Pacing) {
  require belong_together(document, survey, rules)
  require pacing.keeps_order(document) and pacing.keeps_speed(document)

  spec edges = edges_in(survey.passages, pacing)
  claim agree(survey.passages, edges, pacing) and rules.keep_their_pace(edges)
  claim edges.size <= 65_536 and every edge in edges { 0 <= edge <= pacing.length(document) }
  claim edges[rules.passages.size] == pacing.length(document)
  claim if pacing.keeps_reading_time(document) { rules.are_kept(edges, pacing.length(document)) }

  starts_rise(survey.passages, document.timelines[0].frames)
  edges_are_events(document, survey.passages)
  prove every passage in survey.passages {
    if passage.pace is :protected {
      pacing.distance(passage.start, passage.start + passage.frames) == passage.frames
    }
  } by {
    protected_run_keeps_length(document, pacing, passage.start, passage.start + passage.frames)
  }

  prove if pacing.keeps_reading_time(document) {
    every mark in survey.texts {
      pacing.distance(mark.span.start, mark.span.end) >= mark.minimum
    }
  }
}

proof fn protected_passages_cover(
  document: Document,
  survey: Survey,
  rules: Rules,
  first: Int,
  end: Int,
) {
  require belong_together(document, survey, rules) and rules.all_protected(first, end)
  require 0 <= first <= end <= rules.passages.size
  decreases end

  spec frames = start_of(survey.passages, end) - start_of(survey.passages, first)
  claim rules.protected_before(end) - rules.protected_before(first) == frames
  claim every frame in start_of(survey.passages, first)..start_of(survey.passages, end) {
    is_protected(document, frame)
  }

  if first < end {
    protected_passages_cover(document, survey, rules, first, end - 1)
  }
}

proof fn conflict_is_true(
  document: Document,
  survey: Survey,
  rules: Rules,
  conflict: Conflict,
  frames: Int,
) {
  require belong_together(document, survey, rules) and rules.bear_out(conflict, frames)
  claim is_true_of(document, survey, conflict, frames)

  if conflict is :text_is_pinned(text) {
    protected_passages_cover(
      document,
      survey,
      rules,
      rules.readings[text].first,
      rules.readings[text].end,
    )
  }

  if conflict is :all_is_protected {
    protected_passages_cover(document, survey, rules, 0, rules.passages.size)
  }

  if conflict is :too_short(shortest) {
    prove every edges: List<Int> {
      if rules.are_kept(edges, shortest.frames) { is_possible(document, shortest.frames) }
    } by {
      edges_give_pacing(document, survey, rules, edges, shortest.frames)
    }

    prove every pacing: Pacing {
      if suits_named(pacing, document, survey, shortest.texts) {
        pacing.length(document) >= shortest.frames
      }
    } by {
      pacing_gives_edges(document, survey, rules, pacing)
      prove rules.keep_named(edges_in(survey.passages, pacing), shortest.texts)
    }
  }
}
