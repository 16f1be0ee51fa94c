// Tells the designer what was adjusted. Spans are in the main timeline's frames, in the input and
// in the result.
import ./cutdown { CutDown }
import ./cuts { Cuts }
import ./document { Scene, Timeline }
import ./length
import ./retiming { Retiming }
import ./rewrite { Version }
import ./survey { Mark, Passage, TextMark }
import ./tables { indented_table }
import ./timing { Timing }

// Every row of a table is as wide as its widest, so a clip's appearances run over several.
const starts_per_row = 8

pub fn describe(cut: CutDown, retiming: Retiming) -> Text {
  original = cut.input.animation
  fps = original.document.fps
  frames = retiming.document.timelines[0].frames
  timing = retiming.timing
  adjusted =
    cut.remains.survey.passages.filter(passage => new_length(passage, timing) != passage.frames)

  var report = "{length.describe(original.frames(), fps)} -> {length.describe(frames, fps)}\n"
  if adjusted.is_empty() { report += "No passage had to change.\n" }
  if adjusted.any(passage => passage.pace is :busy) {
    report += "The quiet passages weren't enough, so busy ones changed speed too.\n"
  }

  report
    + dropped_scenes(cut.dropped)
    + adjusted_passages(adjusted, cut, timing)
    + protected_passages(cut.surviving_protections(), cut.cuts, timing)
    + texts(cut.surviving_texts(), cut.cuts, timing)
    + timelines(cut, retiming)
}

fn dropped_scenes(scenes: [Scene]) -> Text {
  rows = scenes.sorted_by(scene => scene.start).map(scene => {
    cells(["{scene.start}-{scene.end}", "{scene.end - scene.start}", scene.name])
  })

  section("Dropped scenes", ["was", "frames", "name"], rows)
}

fn adjusted_passages(passages: [Passage], cut: CutDown, timing: Timing) -> Text {
  rows = passages.map(passage => {
    change = new_length(passage, timing) - passage.frames
    was = cut.in_input(passage)
    spans(was.start, was.end(), cut.cuts, timing)
      + cells(["{if change > 0 { "+" } else { "" }}{change}", passage.pace.name])
  })

  section("Adjusted passages", ["was", "now", "frames", "change", "pace"], rows)
}

fn protected_passages(marks: [Mark], cuts: Cuts, timing: Timing) -> Text {
  rows =
    marks.map(mark => spans(mark.start, mark.end, cuts, timing) + cells([mark.timeline, mark.name]))
  section("Protected passages", ["was", "now", "frames", "timeline", "name"], rows)
}

fn texts(marks: [TextMark], cuts: Cuts, timing: Timing) -> Text {
  rows = marks.map(text => {
    mark = text.span
    spans(mark.start, mark.end, cuts, timing) + cells(["{text.minimum}", mark.timeline, mark.name])
  })

  section("Texts", ["was", "now", "frames", "minimum", "timeline", "words"], rows)
}

fn timelines(cut: CutDown, retiming: Retiming) -> Text {
  var rows = List<List<Text>>()
  for position, was in cut.input.animation.document.timelines {
    for version in retiming.versions[position] {
      now = version.timeline
      var starts = version.appearances.map(shown => "{retiming.timing.new_frame(shown.start)}")
      starts.dedup()
      lines = starts.chunks(starts_per_row).map(chunk => chunk.join(" "))
      lengths = "{was.frames} -> {now.frames}"
      rows.push([now.name, lengths, lines.first() else "", remarks(was, version, cut)])
      for index in 1..lines.size { rows.push(["", "", lines[index]]) }
    }
  }

  section("Timelines", ["name", "frames", "now plays at", "what happened"], rows)
}

fn remarks(original: Timeline, version: Version, cut: CutDown) -> Text {
  now = version.timeline
  if now == original { return "unchanged" }

  outcome = if now.name == original.name { "rewritten" } else { "copied from {original.name}" }
  as_cut = cut.remains.animation.document.timelines[version.appearances[0].position]
  added = keyframe_count(now) - keyframe_count(as_cut)
  if added == 0 { return outcome }
  "{outcome}, with {added.with_noun("keyframe", "keyframes")} added at protected edges"
}

fn keyframe_count(timeline: Timeline) -> Int { timeline.tracks.sum(track => track.keyframes.size) }

fn new_length(passage: Passage, timing: Timing) -> Int {
  timing.distance(passage.start, passage.end())
}

// The cells that every kind of span begins with, given its frames in the input.
fn spans(start: Int, end: Int, cuts: Cuts, timing: Timing) -> List<Text> {
  (from, to) = (cuts.new_frame(start), cuts.new_frame(end))
  [
    "{start}-{end}",
    "{timing.new_frame(from)}-{timing.new_frame(to)}",
    "{end - start} -> {timing.distance(from, to)}",
  ]
}

fn cells(texts: [Str]) -> List<Text> { texts.map(text => Text(text)) }

fn section(title: Str, headings: [Str], take rows: List<List<Text>>) -> Text {
  if rows.is_empty() { return "" }

  rows.insert(0, cells(headings))
  "\n{title}\n{indented_table(rows)}"
}
