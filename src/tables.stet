// Lays out the rows of reports and refusals.
import unicode

// Lines up the columns, and makes the file's own words safe to print.
pub fn indented_table(take rows: List<List<Text>>) -> Text {
  for edit cells in rows { cells.insert(0, "") }  // An empty first column indents the rows.
  unicode.format_table(rows, [])
}
