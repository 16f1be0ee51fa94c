// Retimes made-up advertisements, and checks the rules in NOTES.md by playing the old and the new.
import ./cutdown { CutDown }
import ./document { Document }
import ./animation { Animation }
import ./generators { made_up }
import ./report
import ./retiming { retime }
import ./survey { Survey }
import ./viewer { Appearance, expect_alike, expect_no_needless_copy, picture, play, value_at }

fn expect_protected_frames_match(original: Document, result: Document) {
  before = play(original, original.timelines[0], 0)
  after = play(result, result.timelines[0], 0)
  for index, was in before {
    now = after[index]
    for at, passage in was.timeline.protected {
      moved = now.timeline.protected[at]
      expect moved.end - moved.start == passage.end - passage.start
      for step in 0..passage.end - passage.start {
        (old_frame, new_frame) = (was.start + passage.start + step, now.start + moved.start + step)
        expect after.map(shown => shown.is_on_screen(new_frame))
          == before.map(shown => shown.is_on_screen(old_frame))
        expect_alike(picture(result, new_frame), picture(original, old_frame))
      }
    }
  }
}

fn expect_texts_are_readable(before: [Appearance], after: [Appearance]) {
  for index, was in before {
    for at, caption in was.timeline.texts {
      moved = after[index].timeline.texts[at]
      expect moved.words == caption.words and moved.minimum == caption.minimum
      expect moved.end - moved.start >= caption.minimum
    }
  }
}

fn expect_keyframes_keep_their_order(before: [Appearance], after: [Appearance]) {
  var frames = List<(Int, Int)>()
  for index, was in before {
    now = after[index]
    for at, track in was.timeline.tracks {
      for key in track.keyframes {
        [moved] = now.timeline.tracks[at].keyframes.filter(each => each.value == key.value)
          else panic("a keyframe was lost or doubled")
        frames.push((was.start + key.frame, now.start + moved.frame))
      }
    }
  }

  for a in frames {
    for b in frames { expect (a.0 - b.0).sign() == (a.1 - b.1).sign() }
  }
}

test "the new advertisement keeps every rule" (seed: u64) {
  original = made_up(seed)
  animation = Animation(original)
  before = play(original, original.timelines[0], 0)
  for frames in [15, 22, 28, 35, 47, 120] {
    result = retime(CutDown.whole(animation), frames).document catch conflict {
      if conflict is :too_short(shortest) {
        expect shortest.frames > frames
        expect retime(CutDown.whole(animation), shortest.frames).document.timelines[0].frames
          == shortest.frames
      }

      continue
    }

    after = play(result, result.timelines[0], 0)
    expect result.fps == original.fps and result.timelines[0].frames == frames
    expect after.size == before.size
    expect_protected_frames_match(original, result)
    expect_texts_are_readable(before, after)
    expect_keyframes_keep_their_order(before, after)
    expect_no_needless_copy(result)
  }
}

// The claims about a saved file leave a split move free to go anywhere outside its protected
// frames.
test "every track, put back on its old frames, takes the path that it did" (seed: u64) {
  original = made_up(seed)
  animation = Animation(original)
  survey = Survey.of(animation)
  events = [0] + survey.passages.map(passage => passage.end())
  for frames in [28, 47] {
    retimed = retime(CutDown.whole(animation), frames) catch _ { continue }
    old_frames = Map.of(events, event => (Int(retimed.timing.new_frame(event)), event))
    after = play(retimed.document, retimed.document.timelines[0], 0)
    for index, was in play(original, original.timelines[0], 0) {
      var put_back = copy after[index].timeline.tracks
      for at, track in was.timeline.tracks {
        for edit key in put_back[at].keyframes {
          event = old_frames.get(after[index].start + key.frame) else panic("not at an event")
          key.frame = event - was.start
        }

        for frame in 0..=was.timeline.frames {
          error = value_at(put_back[at].keyframes, frame) - value_at(track.keyframes, frame)
          expect error.abs() <= 0.50001
        }
      }
    }
  }
}

// The words in each row of one of a report's tables.
fn rows(printed: Str, title: Str) -> List<List<Text>> {
  table_and_rest = printed.cut_text("\n{title}\n").1 else return []
  lines = table_and_rest.cut_text("\n\n").0.lines()
  lines[1..].map(line => line.words().map(word => Text(word)))
}

fn number(word: Str) -> Int { word.to_int() else panic("not a number") }

// Where a frame lands, going by nothing but the report's adjusted passages.
fn reported_frame(adjusted: [List<Text>], frame: Int) -> Int {
  earlier = adjusted.filter(row => number(row[0].cut('-').1 else "") <= frame)
  frame + earlier.sum(row => number(row[5]))
}

test "the report tells just what happened to the advertisement" (seed: u64) {
  original = made_up(seed)
  animation = Animation(original)
  before = play(original, original.timelines[0], 0)
  for frames in [28, 35, 47] {
    retimed = retime(CutDown.whole(animation), frames) catch _ { continue }
    printed = report.describe(CutDown.whole(animation), retimed)
    adjusted = rows(printed, "Adjusted passages")
    after = play(retimed.document, retimed.document.timelines[0], 0)
    var texts = Set<Text>()
    for index, was in before {
      now = after[index]
      expect reported_frame(adjusted, was.start) == now.start
      expect reported_frame(adjusted, was.start + was.timeline.frames)
        == now.start + now.timeline.frames
      expect rows(printed, "Timelines").any(row => {
        row[0] == now.timeline.name
          and number(row[3]) == now.timeline.frames
          and row[4..].has("{now.start}")
      })

      for at, caption in was.timeline.texts {
        moved = now.timeline.texts[at]
        expect reported_frame(adjusted, was.start + caption.start) == now.start + moved.start
        expect reported_frame(adjusted, was.start + caption.end) == now.start + moved.end
        texts.add(
          "{was.start + caption.start}-{was.start + caption.end} {now.start + moved.start}-{now.start + moved.end}"
        )
      }
    }

    expect Set.of(rows(printed, "Texts").map(row => "{row[0]} {row[1]}")) == texts
    expect printed.contains("busy ones changed speed") == adjusted.any(row => row[6] == "busy")
  }
}

test "an advertisement that's asked for at its own length doesn't change" (seed: u64) {
  var original = made_up(seed)
  for edit timeline in original.timelines {
    timeline.texts.retain(caption => caption.minimum <= caption.end - caption.start)
  }

  animation = Animation(original)
  expect retime(CutDown.whole(animation), animation.frames()).document == original
}

test "the made-up advertisements include ones that need copies and splits" {
  var with_copies = 0, with_splits = 0
  for seed in 0..100 {
    animation = Animation(made_up(u64(seed)))
    result = retime(CutDown.whole(animation), 47).document catch _ { continue }
    keyframes = result.timelines.flat_map(each => each.tracks.flat_map(track => track.keyframes))
    if result.timelines.size > 3 { with_copies += 1 }
    if keyframes.any(key => key.ease is :bezier(_, _)) { with_splits += 1 }
  }

  expect with_copies >= 20 and with_splits >= 20
}
