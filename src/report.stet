// Tells the designer what was adjusted. Spans are in the main timeline's frames, before and after.
import unicode
import ./animation { Animation }
import ./document { Timeline }
import ./length
import ./retiming { Retiming }
import ./rewrite { Version }
import ./survey { Mark, Passage, Survey }
import ./timing { Timing }

// Every row of a table is as wide as its widest, so a clip's appearances run over several.
const starts_per_row = 8

pub fn describe(original: Animation, survey: Survey, retiming: Retiming) -> Text {
  fps = original.document.fps
  frames = retiming.document.timelines[0].frames
  timing = retiming.timing
  adjusted = survey.passages.filter(passage => new_length(passage, timing) != passage.frames)

  var report = "{length.describe(original.frames(), fps)} -> {length.describe(frames, fps)}\n"
  if adjusted.is_empty() { report += "No passage had to change.\n" }
  if adjusted.any(passage => passage.pace is :busy) {
    report += "The quiet passages weren't enough, so busy ones changed speed too.\n"
  }

  report
    + adjusted_passages(adjusted, timing)
    + protected_passages(survey.protections, timing)
    + texts(survey.texts, timing)
    + timelines(original, retiming)
}

fn adjusted_passages(passages: [Passage], timing: Timing) -> Text {
  rows = passages.map(passage => {
    change = new_length(passage, timing) - passage.frames
    spans(passage.start, passage.end(), timing)
      + cells(["{if change > 0 { "+" } else { "" }}{change}", passage.pace.name])
  })

  section("Adjusted passages", ["was", "now", "frames", "change", "pace"], rows)
}

fn protected_passages(marks: [Mark], timing: Timing) -> Text {
  rows = marks.map(mark => spans(mark.start, mark.end, timing) + cells([mark.timeline, mark.name]))
  section("Protected passages", ["was", "now", "frames", "timeline", "name"], rows)
}

fn texts(marks: [Mark], timing: Timing) -> Text {
  rows = marks.map(mark => {
    spans(mark.start, mark.end, timing) + cells(["{mark.minimum}", mark.timeline, mark.name])
  })

  section("Texts", ["was", "now", "frames", "minimum", "timeline", "words"], rows)
}

fn timelines(original: Animation, retiming: Retiming) -> Text {
  var rows = List<List<Text>>()
  for position, was in original.document.timelines {
    for version in retiming.versions[position] {
      now = version.timeline
      var starts = version.appearances.map(shown => "{retiming.timing.new_frame(shown.start)}")
      starts.dedup()
      lines = starts.chunks(starts_per_row).map(chunk => chunk.join(" "))
      lengths = "{was.frames} -> {now.frames}"
      rows.push([now.name, lengths, lines.first() else "", remarks(was, version)])
      for index in 1..lines.size { rows.push(["", "", lines[index]]) }
    }
  }

  section("Timelines", ["name", "frames", "now plays at", "what happened"], rows)
}

fn remarks(original: Timeline, version: Version) -> Text {
  now = version.timeline
  if now == original { return "unchanged" }

  outcome = if now.name == original.name { "rewritten" } else { "copied from {original.name}" }
  added = keyframe_count(now) - keyframe_count(original)
  if added == 0 { return outcome }
  "{outcome}, with {added.with_noun("keyframe", "keyframes")} added at protected edges"
}

fn keyframe_count(timeline: Timeline) -> Int { timeline.tracks.sum(track => track.keyframes.size) }

fn new_length(passage: Passage, timing: Timing) -> Int {
  timing.distance(passage.start, passage.end())
}

// The cells that every kind of span begins with.
fn spans(start: Int, end: Int, timing: Timing) -> List<Text> {
  [
    "{start}-{end}",
    "{timing.new_frame(start)}-{timing.new_frame(end)}",
    "{end - start} -> {timing.distance(start, end)}",
  ]
}

fn cells(texts: [Str]) -> List<Text> { texts.map(text => Text(text)) }

// The empty first column indents the rows. A table also makes the file's own words safe to print.
fn section(title: Str, headings: [Str], rows: [List<Text>]) -> Text {
  if rows.is_empty() { return "" }

  all_rows = [cells(headings)] + rows
  "\n{title}\n{unicode.format_table(all_rows.map(row => cells([""]) + row), [])}"
}
