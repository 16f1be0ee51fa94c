// Shows that the new edges of a survey's passages and a pacing of its document come to the same
// thing.
import ../document { Document }
import ../pacing { Pacing }
import ../player { events_are_inside, is_event }
import ../player { is_protected, is_well_formed }
import ../survey { Passage, TextMark, are_passages_of, run_until, start_of }

pub proof fn starts_rise(passages: [Passage], end: Int) {
  require run_until(passages, end)
  claim every later in 0..=passages.size {
    every earlier in 0..later { start_of(passages, earlier) < start_of(passages, later) }
  }

  claim every index in 0..=passages.size { index <= start_of(passages, index) <= end }
}

// The position of the passage that has this frame, or their number if it's past the end.
pub spec fn index_at(passages: [Passage], frame: Int) -> Int {
  claim 0 <= result <= passages.size

  passages.find_where(passage => frame < passage.start + passage.frames) else passages.size
}

pub proof fn has_its_frame(document: Document, passages: [Passage], frame: Int) {
  require is_well_formed(document) and are_passages_of(document, passages)

  spec index = index_at(passages, frame)
  claim if 0 <= frame < document.timelines[0].frames {
    index < passages.size and start_of(passages, index) <= frame < start_of(passages, index + 1)
  }

  claim if is_event(document, frame) { start_of(passages, index) == frame }
  claim if is_protected(document, frame) {
    index < passages.size and passages[index].pace is :protected
  }

  events_are_inside(document, frame)
}

pub proof fn edges_are_events(document: Document, passages: [Passage]) {
  require is_well_formed(document) and are_passages_of(document, passages)
  claim every index in 0..=passages.size { is_event(document, start_of(passages, index)) }

  events_are_inside(document, 0)
}

pub proof fn text_ends_are_events(document: Document, mark: TextMark) {
  require mark.is_a_text_of(document)
  claim is_event(document, mark.span.start) and is_event(document, mark.span.end)
}

// The pacing in which each passage starts at its edge.
pub spec fn pacing_of(passages: [Passage], edges: [Int]) -> Pacing {
  new_frames = range_list(0, start_of(passages, passages.size) + 1).map(frame => {
    index = index_at(passages, frame)
    (edges.get(index) else 0) + frame - start_of(passages, index)
  })

  Pacing { new_frames }
}

pub spec fn agree(passages: [Passage], edges: [Int], pacing: Pacing) -> Bool {
  edges.size == passages.size + 1
    and every index, edge in edges { pacing.at(start_of(passages, index)) == edge }
}

pub proof fn pacing_follows_edges(passages: [Passage], edges: [Int], end: Int) {
  require run_until(passages, end) and edges.size == passages.size + 1

  spec pacing = pacing_of(passages, edges)
  claim agree(passages, edges, pacing)
  claim every index, passage in passages {
    every frame in passage.start..passage.start + passage.frames {
      pacing.at(frame) == edges[index] + frame - passage.start
    }
  }

  starts_rise(passages, end)
}
