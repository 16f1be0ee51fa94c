// What happens to a value between one keyframe and the next.
import ./document { FrameRate, Keyframe, Property, Value }

pub data Move { from: Keyframe, to: Keyframe } where from.frame < to.frame

// The most that a property can change in a second, and still count as changing little.
table quiet_limit(property: Property) -> Value {
  :x or :y  => 5
  :scale    => 10
  :rotation => 10
  :opacity  => 10
}

// Holds that are this brief, or briefer, read as flip-book animation and not as stills.
const flip_book_steps_per_second = 4

pub fn Move.frames(self) -> Int { @to.frame - @from.frame }

// A move is judged by its average speed, so that the gentle ends of a fast ease aren't stretched.
pub fn Move.is_busy(self, property: Property, fps: FrameRate) -> Bool {
  if @from.ease is :hold and @frames() * flip_book_steps_per_second > fps { return false }
  @travel() * fps > quiet_limit(property).units * @frames()
}

// How far the value goes, in thousandths. A curve is measured through its control values, so that
// one which swings out and comes back doesn't pass for a still.
fn Move.travel(self) -> Int {
  start = @from.value.units
  end = @to.value.units
  :bezier(first, second) = @from.ease else return (end - start).abs()
  (first.units - start).abs() + (second.units - first.units).abs() + (end - second.units).abs()
}
