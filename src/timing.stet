// Where each event of the old main timeline lands on the new one. Every clip follows this one map,
// which is what keeps nested timelines in step with each other.
import ./document { Frame }
import ./survey { Passage }

pub type Timing { new_frames: List<Frame?> }

// `edges` has the new start of each passage, and then the new end.
pub fn Timing.new(passages: [Passage], edges: [Int]) -> Timing {
  require edges.size == passages.size + 1

  var new_frames: List<Frame?> = [Frame(edges[0])]
  for index, passage in passages {
    new_frames.grow_to(passage.end(), none)
    new_frames.push(Frame(edges[index + 1]))
  }

  Timing { new_frames }
}

pub fn Timing.new_frame(self, event: Int) -> Frame {
  @new_frames[event] else panic("every event is at the edge of a passage")
}

// The new number of frames from one event to a later one.
pub fn Timing.distance(self, from: Int, to: Int) -> Frame { @new_frame(to) - @new_frame(from) }
