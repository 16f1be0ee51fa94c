// The rules about time, said of a document itself and not of the passages that were found in it.
// Like the player, this is only for claims.
import ./document { Document }
import ./player { Route, follow, is_event, is_protected }

// Where each frame of the old main timeline lands on the new one.
pub spec data Pacing { new_frames: List<Int> }

pub spec fn Pacing.at(self, frame: Int) -> Int { @new_frames.get(frame) else 0 }

// The new number of frames from one old frame to another.
pub spec fn Pacing.distance(self, from: Int, to: Int) -> Int { @at(to) - @at(from) }

pub spec fn Pacing.length(self, document: Document) -> Int {
  if document.timelines.first() is some(main) { @at(main.frames) } else { 0 }
}

pub spec fn Pacing.keeps_rules(self, document: Document) -> Bool {
  @keeps_order(document) and @keeps_speed(document) and @keeps_reading_time(document)
}

// Whether events that were on different frames still are, in the same order.
pub spec fn Pacing.keeps_order(self, document: Document) -> Bool {
  @at(0) == 0 and every earlier: Int {
    every later: Int {
      if is_event(document, earlier) and is_event(document, later) and earlier < later {
        @at(earlier) < @at(later)
      }
    }
  }
}

// Whether each protected frame still lasts for one frame.
pub spec fn Pacing.keeps_speed(self, document: Document) -> Bool {
  every frame: Int {
    if is_protected(document, frame) { @at(frame + 1) == @at(frame) + 1 }
  }
}

pub spec fn Pacing.keeps_reading_time(self, document: Document) -> Bool {
  every route: Route {
    if follow(document, route) is some(shown) {
      every text in document.timelines[shown.position].texts {
        @distance(shown.start + text.start, shown.start + text.end) >= text.minimum
      }
    }
  }
}

// Whether the document can be given this length without breaking a rule.
pub spec fn is_possible(document: Document, frames: Int) -> Bool {
  any pacing: Pacing {
    pacing.keeps_rules(document) and pacing.length(document) == frames
  }
}

// Whether a move from `start` to `end` is as far along as it was at each of its protected frames.
pub spec fn Pacing.spares(self, document: Document, start: Int, end: Int) -> Bool {
  every frame in start..end {
    if is_protected(document, frame) {
      @distance(start, frame) == frame - start and @distance(start, end) == end - start
    }
  }
}

// A protected frame lands before each later event, and no sooner than each other one.
pub proof fn lands_before(document: Document, pacing: Pacing, frame: Int, event: Int) {
  require pacing.keeps_order(document) and pacing.keeps_speed(document)
  require is_protected(document, frame)
    and is_event(document, event)
    and 0 <= frame < event <= 1 << 20
  decreases event - frame
  claim pacing.at(frame) < pacing.at(event)

  if not is_event(document, frame + 1) { lands_before(document, pacing, frame + 1, event) }
}

pub proof fn lands_after(document: Document, pacing: Pacing, frame: Int, event: Int) {
  require pacing.keeps_order(document) and pacing.keeps_speed(document)
  require is_protected(document, frame)
    and is_event(document, event)
    and 0 <= event <= frame <= 1 << 20
  decreases frame - event
  claim pacing.at(event) <= pacing.at(frame)

  if not is_event(document, frame) { lands_after(document, pacing, frame - 1, event) }
}

pub proof fn protected_run_keeps_length(document: Document, pacing: Pacing, start: Int, end: Int) {
  require pacing.keeps_speed(document) and 0 <= start <= end <= 65_535
  require every frame in start..end { is_protected(document, frame) }
  decreases end
  claim pacing.distance(start, end) == end - start

  if start < end { protected_run_keeps_length(document, pacing, start, end - 1) }
}
