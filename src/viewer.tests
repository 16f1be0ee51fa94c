// Plays an animation as FORMAT.md says, so that tests can see what's on screen. It calls nothing of
// the program's, nor of the player that the claims use.
import ./document { Document, Keyframe, Scene, Timeline }

// A track's value at a frame, in thousandths, by the formulas in FORMAT.md.
pub fn value_at(keyframes: [Keyframe], frame: Int) -> F64 {
  from = keyframes.last_where(key => key.frame <= frame) else return F64(keyframes[0].value.units)
  a = F64(from.value.units)
  to = keyframes.first_where(key => key.frame > frame) else return a
  b = F64(to.value.units)
  t = F64(frame - from.frame) / F64(to.frame - from.frame)
  u = 1.0 - t
  match from.ease {
    :linear => a + (b - a) * t
    :hold => a
    :ease_in => a + (b - a) * t * t
    :ease_out => a + (b - a) * (2.0 * t - t * t)
    :ease_in_out => a + (b - a) * (3.0 * t * t - 2.0 * t * t * t)
    :bezier(first, second) => {
      a * u * u * u + 3.0 * u * t * (F64(first.units) * u + F64(second.units) * t) + b * t * t * t
    }
  }
}

pub data Appearance { start: Int, timeline: Timeline }

pub fn Appearance.is_on_screen(self, frame: Int) -> Bool { 0 <= frame - @start < @timeline.frames }

pub fn play(document: Document, timeline: Timeline, start: Int) -> List<Appearance> {
  var all: List<Appearance> = [Appearance { start, timeline }]
  for placement in timeline.clips {
    clip = document.timelines.first_where(each => each.name == placement.clip) else panic("no clip")
    all.append(play(document, clip, start + placement.start))
  }

  all
}

// All that's on screen at a frame. Nothing in it depends on what the timelines are called.
pub data Picture { things: List<Text>, values: List<F64> }

pub fn picture(document: Document, frame: Int) -> Picture {
  var things = List<Text>(), values = List<F64>()
  for shown in play(document, document.timelines[0], 0) {
    if not shown.is_on_screen(frame) { continue }

    at = frame - shown.start
    things.push("a timeline of {shown.timeline.tracks.map(track => track.layer)}")
    values.append(shown.timeline.tracks.map(track => value_at(track.keyframes, at)))
    for each in shown.timeline.texts {
      if each.start <= at < each.end { things.push("{each.words} for {each.minimum}") }
    }

    for span in shown.timeline.protected {
      if span.start <= at < span.end { things.push("frame {at - span.start} of {span.name}") }
    }
  }

  for each in document.optional {
    if each.start <= frame < each.end { things.push(each.name) }
  }

  Picture { things, values }
}

pub fn expect_alike(now: Picture, was: Picture) {
  expect now.things == was.things
  for track, value in was.values { expect (value - now.values[track]).abs() <= 0.50001 }
}

// The frames that are in none of the dropped scenes.
pub fn frames_outside(document: Document, dropped: [Scene]) -> List<Int> {
  all = List.filled_by(document.timelines[0].frames, frame => Int(frame))
  all.filter(frame => not dropped.any(each => each.start <= frame < each.end))
}

pub fn expect_no_needless_copy(document: Document) {
  forms =
    document.timelines.map(timeline => Timeline { ..timeline, name: timeline.name.cut('~').0 })
  expect Set.of(forms).size == forms.size
}
