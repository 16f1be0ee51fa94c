// The command line and the files. No other module uses a port.
import cli
import io
import json
import system
import ./animation { Animation }
import ./binary
import ./choosing { Tries }
import ./cutdown { CutDown }
import ./document { Document, Scene }
import ./editing { is_a_try, is_cut_and_retimed, is_cut_down, is_out_of_reach }
import ./length
import ./refusal
import ./report
import ./retiming
import ./scenes

// A file is only written once it's known not to be the input, which is the one file that was read.
claim before io.save(out, _) {
  io.read.calls.size == 1
    and last io.read(input) returned _
    and last io.is_same_file(input, out) returned false
}

claim never uses files except [files.read, io.save]

// Changes the length of a keyframe animation.
data Options { command: Command }

type Command =
  // retime to frames (450) or seconds (15s)
  | fit(animation: cli.File, length: Text, out: cli.File, Wishes)
  | pack(source: cli.File, out: cli.File)  // make an animation file from JSON
  | unpack(animation: cli.File)            // print an animation file as JSON

data Wishes {
  keep: List<Text> = [],  // never drop this optional scene
  drop: List<Text> = [],  // always drop this optional scene
  smooth: Bool,           // let a slow drift carry on across a cut
}

Options is cli.Cli { command as "COMMAND" }

Wishes is cli.Cli {
  keep as "--keep NAME", drop as "--drop NAME", smooth as "--smooth"
}

// The ways that a run can fail. Each one holds the message for the user.
type Failure = impossible(Text) | bad_input(Text) | write_failed(Text)

fn bad_file(file: cli.File, problem: Str) -> Failure { :bad_input("{file.text()}: {problem}") }

fn read_file(file: cli.File) -> List<u8> {
  io.read(file.path()) catch e { fail Failure.bad_input("{e.unquoted()}") }
}

fn read_document(file: cli.File) -> Document {
  contents = read_file(file)
  binary.decode(contents) catch e { fail bad_file(file, e.message) }
}

fn check_document(file: cli.File, take document: Document) -> Animation {
  checked = Animation(document) catch e { fail bad_file(file, e.message) }
  scenes.check(checked) catch e { fail bad_file(file, e.message) }
  checked
}

// Every file is written here, whole or not at all.
fn save(document: Document, source: cli.File, out: cli.File) {
  {
    if io.is_same_file(source.path(), out.path()) {
      fail bad_file(out, "the output would overwrite the input")
    }

    io.save(out.path(), binary.encode(document))
  } catch io.Error(e) {
    fail Failure.write_failed("{e.unquoted()}")
  }
}

fn is_standard_output(out: cli.File) -> Bool {
  io.is_same_file(out.path(), standard_output()) catch e {
    fail Failure.write_failed("{e.unquoted()}")
  }
}

fn standard_output() -> Path { "/dev/stdout" }

fn print(text: Str) {
  io.with_stdout(add => add(text)) catch e {
    fail Failure.write_failed("the output is incomplete: {e}")
  }
}

fn fit(file: cli.File, wanted: Str, out: cli.File, wishes: Wishes) {
  // The bytes that are saved are a retiming of the bytes that were read, less the scenes of one
  // try, to the length that was asked for at their frame rate.
  claim before io.save(path, bytes) {
    path == out.path()
      and last io.read(file.path()) returned contents
      and binary.decode(contents) returns input
      and binary.decode(bytes) returns saved
      and length.means(wanted, input.fps, saved.timelines[0].frames)
      and any dropped: List<Scene> {
        is_a_try(input.optional, wishes.keep, wishes.drop, dropped)
          and is_cut_and_retimed(input, dropped, wishes.smooth, saved)
      }
  }

  claim if succeeds { io.save returned _ }

  // Nothing is printed to where the animation goes.
  claim before io.with_stdout(_) {
    last io.is_same_file(out.path(), standard_output()) returned false
  }

  claim never uses Stdout except [io.with_stdout]

  // A refusal saves nothing, and what it's made from is true of the bytes that were read.
  claim if fails Failure.impossible(_) { refusal.explain called and io.save never called }
  claim before refusal.explain(conflict, cut, frames, fps) {
    last io.read(file.path()) returned contents
      and binary.decode(contents) returns input
      and fps == input.fps
      and length.means(wanted, fps, frames)
      and (every dropped: List<Scene> {
        if is_a_try(input.optional, wishes.keep, wishes.drop, dropped) {
          is_out_of_reach(input, dropped, wishes.smooth, frames)
        }
      })
      and is_a_try(input.optional, wishes.keep, wishes.drop, cut.dropped)
      and cut.input.survey.describes(input)
      and is_cut_down(input, cut.dropped, wishes.smooth, cut.remains.animation.document)
      and cut.remains.survey.describes(cut.remains.animation.document)
      and retiming.is_true_of(cut.remains.animation.document, cut.remains.survey, conflict, frames)
  }

  original = check_document(file, read_document(file))
  fps = original.document.fps
  frames = length.parse(wanted, fps) catch e { fail Failure.bad_input(e.message) }
  tries = Tries(original.document.optional, wishes.keep, wishes.drop) catch e {
    fail Failure.bad_input(e.message)
  }

  cut = tries.choose(CutDown.whole(original, wishes.smooth), frames)
  retimed = retiming.retime(cut, frames) catch conflict {
    fail Failure.impossible(refusal.explain(conflict, cut, frames, fps))
  }

  is_piped = is_standard_output(out)
  save(retimed.document, file, out)
  summary = report.describe(cut, retimed)
  if is_piped { io.print_error(summary.trim_end()) } else { print(summary) }
}

fn pack(source: cli.File, out: cli.File) {
  contents = read_file(source)
  document = json.decode_strict<Document>(contents) catch e {
    name = scene_name_at(contents, e.path) else fail bad_file(source, "{e}")
    fail bad_file(source, "scene \"{name}\": {e}")
  }

  save(check_document(source, document).document, source, out)
}

// The name of the scene that a path such as optional[1].end leads into, if it has one.
fn scene_name_at(source: [u8], path: Str) -> Text? {
  index = try (try path.strip_prefix("optional[")).cut(']').0.to_int()
  parsed = json.parse(try source.utf8()) catch _ { return none }
  parsed.at("optional").item(index).at("name").as_text()
}

// The document isn't checked, so that a faulty one can be unpacked and mended.
fn unpack(file: cli.File) { print(json.pretty(json.encode(read_document(file))) + "\n") }

fn run(command: Command) {
  match command {
    :fit(file, wanted, out, wishes) => fit(file, wanted, out, wishes)
    :pack(source, out) => pack(source, out)
    :unpack(file) => unpack(file)
  }
}

fn report_error(exit_code: u8, message: Str) -> u8 {
  io.report(exit_code, "retime: {system.unquoted_line(message)}")
}

fn main() -> u8 {
  options = cli.read<Options>("retime") catch e { return cli.report(e) }
  run(options.command) catch failure {
    return match failure {
      :impossible(explanation) => {
        io.print_error("retime: {explanation}")
        1
      }
      :bad_input(message) => report_error(2, message)
      :write_failed(message) => report_error(3, message)
    }
  }

  0
}
