import ./document { Ease, Value }
import ./samples { cut_keyframes, key, scene, slide }
import ./viewer

const sweep = slide([(0, 0), (100, 100)])

test "a track that differs across a cut is held, and then jumps" {
  jump = [key(0, 0), key(39, 39, :hold), key(40, 60), key(80, 100)]
  expect cut_keyframes(sweep, [(40, 60)]) == jump
  expect cut_keyframes(sweep, [(50, 60), (40, 50)]) == jump
  expect cut_keyframes(slide([(45, 1), (55, 2)]), [(40, 60)]) == [key(39, 1, :hold), key(40, 2)]
}

test "keyframes that are already beside a jump aren't doubled" {
  expect cut_keyframes(slide([(39, 1), (60, 2), (70, 3)], :ease_in), [(40, 60)])
    == [key(39, 1, :hold), key(40, 2, :ease_in), key(50, 3, :ease_in)]
}

test "a single frame between two cuts is both after one jump and before another" {
  expect cut_keyframes(sweep, [(40, 50), (51, 60)])
    == [key(0, 0), key(39, 39, :hold), key(40, 50, :hold), key(41, 60), key(81, 100)]
}

test "a track that comes back to the same value doesn't jump" {
  expect cut_keyframes(slide([(0, 0), (50, 50), (100, 0)]), [(40, 60)])
    == [key(0, 0), key(40, 40), key(80, 0)]
}

test "a track that plays on one side of a cut doesn't jump" {
  expect cut_keyframes(sweep, [(0, 10), (70, 100)]) == [key(0, 10), key(60, 70)]
  expect cut_keyframes(slide([(2, 1), (8, 2)]), [(0, 10)]) == [key(0, 2)]
  expect cut_keyframes(slide([(92, 1), (98, 2)]), [(90, 100)]) == [key(90, 1)]
}

test "a track that stands still through a cut gains nothing" {
  expect cut_keyframes(slide([(10, 1), (90, 2)], :hold), [(40, 60)])
    == [key(10, 1, :hold), key(70, 2, :hold)]
  expect cut_keyframes(slide([(70, 1), (90, 2)], :ease_out), [(40, 60), (90, 95)])
    == [key(50, 1, :ease_out), key(70, 2, :ease_out)]
}

// One frame of a drawn timeline. Most values are 0 or 1, so that some cuts don't jump.
data Step { is_dropped: Bool, key: (Value, Ease)?, small_value: Bool? }

test "each frame that's left shows what it did, and a jump is held" (
  steps: [Step; 12],
  end: Value,
) {
  var keys = List<Keyframe>(), dropped = List<Scene>(), kept = List<Int>()
  for frame, step in steps {
    if step.key is some((value, ease)) {
      keys.push(
        key(frame, step.small_value.map(is_one => Value.units(Int(is_one))) else value, ease)
      )
    }

    if step.is_dropped { dropped.push(scene("", 3 + frame, 4 + frame)) } else { kept.push(frame) }
  }

  if keys.is_empty() or end.units % 2 == 0 { keys.push(key(12, end)) }
  if kept.is_empty() { return }

  cuts = Cuts(20, dropped + [scene("", 1, 3)])
  now = cuts.excerpt(3, 12).keyframes(keys, Map())
  for new_frame, frame in kept {
    expect (viewer.value_at(now, new_frame) - viewer.value_at(keys, frame)).abs() <= 0.50001
    next = kept.get(new_frame + 1) else continue
    if (viewer.value_at(keys, frame + 1) - viewer.value_at(keys, next)).abs() > 1.001 {
      expect now.any(each => each.frame == new_frame and each.ease is :hold)
      expect now.any(each => each.frame == new_frame + 1)
    }
  }
}
