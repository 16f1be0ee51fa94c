// Where each event of the old main timeline lands on the new one. Every clip follows this one map,
// which is what keeps nested timelines in step with each other.
part proofs/timing

import ./document { Document, Frame }
import ./pacing { Pacing, protected_run_keeps_length }
import ./player { is_event, is_protected, is_protected_edge, is_well_formed }
import ./proofs/passages { agree, edges_are_events }
import ./survey { Passage, are_passages_of, start_of }

pub type Timing {
  new_frames: List<Frame?>,
  protected_edges: List<Frame>,  // the old frames at which protection starts or stops, in order
  pub readonly document: ProofOnly<Document>,
  pub readonly pacing: ProofOnly<Pacing>,
}
  claim is_well_formed(@document) and @pacing.keeps_rules(@document)
  claim follow_pacing(@new_frames, @document, @pacing)
  claim are_protected_edges(@protected_edges, @document, @new_frames.size - 1)

spec fn follow_pacing(new_frames: [Frame?], document: Document, pacing: Pacing) -> Bool {
  new_frames.size <= 65_536 and every old_frame, entry in new_frames {
    if entry is some(frame) {
      is_event(document, old_frame) and frame == pacing.at(old_frame)
    }
  }
}

// Whether these are all the edges of protection between 0 and `end`, in order.
spec fn are_protected_edges(edges: [Frame], document: Document, end: Int) -> Bool {
  (every later, edge in edges {
    is_protected_edge(document, edge) and every earlier in 0..later { edges[earlier] < edge }
  })
    and every frame in 1..end {
      if is_protected_edge(document, frame) {
        any edge in edges { edge == frame }
      }
    }
}

// `edges` has the new start of each passage, and then the new end.
pub fn Timing.new(
  passages: [Passage],
  edges: [Int],
  document: ProofOnly<Document>,
  pacing: ProofOnly<Pacing>,
) -> Timing {
  require edges.size == passages.size + 1
  proved require is_well_formed(document) and are_passages_of(document, passages)
  proved require agree(passages, edges, pacing) and pacing.keeps_rules(document)
  claim result.document == document and result.pacing == pacing

  proof edges_are_events(document, passages)
  var new_frames: List<Frame?> = [Frame(edges[0])]
  for index, passage in passages {
    invariant new_frames.size == start_of(passages, index) + 1

    new_frames.grow_to(passage.end(), none)
    new_frames.push(Frame(edges[index + 1]))
  }

  Timing { new_frames, protected_edges: find_protected_edges(passages, document), document, pacing }
}

fn find_protected_edges(passages: [Passage], document: ProofOnly<Document>) -> List<Frame> {
  proved require are_passages_of(document, passages)
  claim are_protected_edges(result, document, start_of(passages, passages.size))

  var edges = List<Frame>()
  for index in 1..passages.size {
    invariant every edge in edges { edge < start_of(passages, index) }

    if (passages[index - 1].pace is :protected) != (passages[index].pace is :protected) {
      edges.push(passages[index].start)
    }
  }

  edges
}

pub fn Timing.new_frame(self, event: Int) -> Frame {
  claim is_event(@document, event) and result == @pacing.at(event)

  @new_frames[event] else panic("every event is at the edge of a passage")
}

// The new number of frames from one event to a later one.
pub fn Timing.distance(self, from: Int, to: Int) -> Frame {
  claim is_event(@document, from) and is_event(@document, to)
  claim result == @pacing.distance(from, to)

  @new_frame(to) - @new_frame(from)
}

// A move that's partly protected can't just be stretched, or the protected part would change speed.
// Returns the old frames at which to split one that runs from `start` to `end`, if it needs that.
pub fn Timing.splits_to_protect(self, start: Int, end: Int) -> [Frame] {
  claim every index, split in result {
    is_protected_edge(@document, split) and start < split < (result.get(index + 1) else end) <= end
  }

  // Each of the pieces can be stretched as a whole.
  claim @pacing.spares(@document, start, result.first() else end)
  claim every index, split in result {
    @pacing.spares(@document, split, result.get(index + 1) else end)
  }

  first = @protected_edges.partition_point(edge => edge <= start)
  edges = @protected_edges[first..@protected_edges.partition_point(edge => edge < end)]
  is_undisturbed = @distance(start, end) == end - start
    and edges.all(edge => @distance(start, edge) == edge - start)
  prove every edge in edges { start < edge < end }
  prove every frame in start + 1..end {
    if is_protected_edge(@document, frame) {
      any edge in edges { edge == frame }
    }
  }

  if is_undisturbed {
    proof undisturbed_move_is_spared(@document, @pacing, start, end)
    return []
  }

  proof whole_move_is_spared(@document, @pacing, start, edges.first() else end)
  prove every index, split in edges {
    @pacing.spares(@document, split, edges.get(index + 1) else end)
  } by {
    whole_move_is_spared(@document, @pacing, split, edges.get(index + 1) else end)
  }

  edges
}
