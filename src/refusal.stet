// Tells the designer why a length is impossible. Spans are in the input's frames.
import ./cutdown { CutDown }
import ./document { FrameCount, FrameRate, Scene, max_frames }
import ./length { count }
import ./rules { Conflict, Shortest }
import ./survey { Mark, Passage, TextMark }
import ./tables { indented_table }

pub fn explain(conflict: Conflict, cut: CutDown, frames: FrameCount, fps: FrameRate) -> Text {
  protections = cut.surviving_protections()
  reason = match conflict {
    :text_is_pinned(text) => explain_pinned(cut.texts_in_input()[text], protections)
    :all_is_protected => "every frame is protected.\n{list_protections(protections)}"
    :too_short(shortest) => explain_shortest(shortest, cut, protections, fps)
  }

  "can't make {length.describe(frames, fps)}: {(reason + list_dropped(cut.dropped)).trim_end()}"
}

fn list_dropped(scenes: [Scene]) -> Text {
  if scenes.is_empty() { return "" }

  rows: List<List<Text>> = scenes
    .sorted_by(scene => scene.start)
    .map(scene => { ["{scene.start}-{scene.end}", "scene \"{scene.name}\""] })

  "That's with {scenes.size.with_noun("scene", "scenes")} dropped:\n" + indented_table(rows)
}

fn explain_pinned(text: TextMark, protections: [Mark]) -> Text {
  around =
    protections.filter(passage => passage.start < text.span.end and text.span.start < passage.end)
  "at any length, a text is too short, and all of its frames are protected.\n"
    + indented_table([row(text.span, "text", ", which needs {count(text.minimum)}")])
    + list_protections(around)
}

fn explain_shortest(shortest: Shortest, cut: CutDown, protections: [Mark], fps: FrameRate) -> Text {
  needed = length.describe(shortest.frames, fps)
  var reason = if shortest.frames <= max_frames {
    "the shortest possible is {needed}.\n"
  } else {
    "it needs {needed}, but a file holds at most {max_frames}.\n"
  }

  if shortest.protected > 0 {
    reason += "Protected passages take {count(shortest.protected)}:\n"
    reason += list_protections(protections)
  }

  if not shortest.texts.is_empty() {
    reason += "Reading time takes {count(shortest.texts.sum(need => need.frames))}:\n"
    texts = cut.texts_in_input()
    reason += indented_table(shortest.texts.map(need => {
      text = texts[need.text]
      protected = text.minimum - need.frames
      less = if protected > 0 { ", less {protected} protected" } else { "" }
      row(text.span, "text", ", which needs {count(text.minimum)}{less}")
    }))
  }

  if not shortest.spacers.is_empty() {
    reason += "Keeping keyframes and other events in order takes {count(shortest.spacers.size)}:\n"
    reason += list_spacers(
      shortest.spacers.map(index => cut.in_input(cut.remains.survey.passages[index]))
    )
  }

  reason
}

fn list_protections(protections: [Mark]) -> Text {
  indented_table(protections.map(passage => row(passage, "protected", "")))
}

// Passages that follow one another share a row.
fn list_spacers(spacers: [Passage]) -> Text {
  var rows = List<List<Text>>(), first = 0
  for last, passage in spacers {
    if spacers.get(last + 1)?.start == passage.end() { continue }
    passages = (last + 1 - first).with_noun("passage", "passages")
    rows.push(["{spacers[first].start}-{passage.end()}", "{passages} of at least one frame"])
    first = last + 1
  }

  indented_table(rows)
}

fn row(mark: Mark, kind: Str, detail: Str) -> List<Text> {
  ["{mark.start}-{mark.end}", "{kind} \"{mark.name}\" in {mark.timeline}{detail}"]
}
