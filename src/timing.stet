// Where each event of the old main timeline lands on the new one. Every clip follows this one map,
// which is what keeps nested timelines in step with each other.
import ./document { Frame }
import ./survey { Passage }

pub type Timing {
  new_frames: List<Frame?>,
  protected_edges: List<Frame>,  // the old frames at which protection starts or stops, in order
}

// `edges` has the new start of each passage, and then the new end.
pub fn Timing.new(passages: [Passage], edges: [Int]) -> Timing {
  require edges.size == passages.size + 1

  var new_frames: List<Frame?> = [Frame(edges[0])]
  for index, passage in passages {
    new_frames.grow_to(passage.end(), none)
    new_frames.push(Frame(edges[index + 1]))
  }

  var protected_edges = List<Frame>()
  for index in 1..passages.size {
    if (passages[index - 1].pace is :protected) != (passages[index].pace is :protected) {
      protected_edges.push(passages[index].start)
    }
  }

  Timing { new_frames, protected_edges }
}

pub fn Timing.new_frame(self, event: Int) -> Frame {
  @new_frames[event] else panic("every event is at the edge of a passage")
}

// The new number of frames from one event to a later one.
pub fn Timing.distance(self, from: Int, to: Int) -> Frame { @new_frame(to) - @new_frame(from) }

// A move that's partly protected can't just be stretched, or the protected part would change speed.
// Returns the old frames at which to cut one that runs from `start` to `end`, if it needs that.
pub fn Timing.cuts_to_protect(self, start: Int, end: Int) -> [Frame] {
  first = @protected_edges.partition_point(edge => edge <= start)
  edges = @protected_edges[first..@protected_edges.partition_point(edge => edge < end)]
  is_undisturbed = @distance(start, end) == end - start
    and edges.all(edge => @distance(start, edge) == edge - start)
  if is_undisturbed { [] } else { edges }
}
