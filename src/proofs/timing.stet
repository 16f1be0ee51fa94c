// The lemmas that only the proofs in timing.stet use.
part of timing

proof fn undisturbed_move_is_spared(document: Document, pacing: Pacing, start: Int, end: Int) {
  require pacing.keeps_speed(document) and 0 <= start and end <= 65_535
  require pacing.distance(start, end) == end - start
  require every edge in start + 1..end {
    if is_protected_edge(document, edge) { pacing.distance(start, edge) == edge - start }
  }

  claim pacing.spares(document, start, end)
}

proof fn protection_is_even(document: Document, start: Int, end: Int) {
  require every edge in start + 1..end { not is_protected_edge(document, edge) }
  decreases end - start
  claim every frame in start..end {
    is_protected(document, frame) == is_protected(document, start)
  }

  if start < end { protection_is_even(document, start, end - 1) }
}

// A move with no edge inside it is either all protected, or not at all.
proof fn whole_move_is_spared(document: Document, pacing: Pacing, start: Int, end: Int) {
  require pacing.keeps_speed(document) and 0 <= start and end <= 65_535
  require every edge in start + 1..end { not is_protected_edge(document, edge) }
  claim pacing.spares(document, start, end)

  protection_is_even(document, start, end)
  if start < end and is_protected(document, start) {
    protected_run_keeps_length(document, pacing, start, end)
  }
}
