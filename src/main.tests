// These tests run the real main on a simulated machine.
import server/scenarios { CommandResult, check_all_or_nothing, read_file_bytes, run_command }
import server/scenarios { write_file }

const readme: [u8] = embed "../README.md"
const sale: [u8] = embed "../examples/sale.json"
const lemonade: [u8] = embed "../examples/lemonade.json"
const spot: [u8] = embed "../examples/spot.json"
const harbour: [u8] = embed "../examples/harbour.json"
const eight_second_harbour: [u8] = embed "../test/harbour-8s.json"
const six_second_harbour: [u8] = embed "../test/harbour-6s.json"
const six_second_spot: [u8] = embed "../test/spot-6s.json"
const fifteen_second_pan: [u8] = embed "../test/pan-15s.json"
const six_second_report: [u8] = embed "../test/lemonade-6s.txt"

// Writes NAME.json, and packs it as NAME.anim.
fn write_and_pack(name: Str, source: [u8]) {
  write_file("{name}.json", source)
  expect run_command("pack {name}.json {name}.anim") == CommandResult {}
}

// Runs a test's commands on a machine that has two of the examples, named ad and spot.
fn with_example(commands: fn()) {
  scenarios.run(main, autostart: false, () => {
    write_and_pack("ad", lemonade)
    write_and_pack("spot", spot)
    commands()
  })
}

// Packs some JSON and fits it, with the arguments that follow the input. Compares the report, and
// if `saved` is given, the JSON of the file named out.
fn expect_fit(source: [u8], arguments: Str, printed: Str, saved: [u8]? = none) {
  scenarios.run(main, autostart: false, () => {
    write_and_pack("ad", source)
    expect run_command("fit ad.anim {arguments}") == CommandResult { stdout: printed + "\n" }
    if saved is some(unpacked) { expect run_command("unpack out").stdout.bytes == unpacked }
  })
}

fn stopped(exit_code: u8, message: Str) -> CommandResult {
  CommandResult { exit_code, stderr: "retime: {message}\n" }
}

// Whether README.md has these lines as an indented block of their own.
fn is_in_readme(lines: Str) -> Bool {
  block = lines.lines().map(line => Text(if line.is_empty() { "" } else { "    {line}" }))
  readme.contains("\n\n{block.join("\n")}\n\n")
}

test "the example in README.md runs as shown" with scenarios {
  scenarios.run(main, autostart: false, () => {
    write_and_pack("sale", sale)
    expect is_in_readme(sale.utf8_lossy())
    expect is_in_readme(run_command("fit sale.anim 6s sale-6.anim").stdout)
    expect is_in_readme(run_command("fit sale.anim 4s sale-4.anim").stderr)
  })
}

test "an animation that's unpacked packs to the same bytes" with scenarios {
  file = each("ad.anim", "spot.anim")
  with_example(() => {
    write_file("again.json", run_command("unpack {file}").stdout)
    expect run_command("pack again.json again.anim") == CommandResult {}
    expect read_file_bytes("again.anim") == read_file_bytes(file)
  })
}

test "the JSON of an animation with no scenes doesn't mention them" with scenarios {
  with_example(() => {
    expect run_command("unpack ad.anim").stdout.ends_with("\"protected\": []\n    }\n  ]\n}\n")
  })
}

test "a bad input is named, and nothing is written" with scenarios {
  with_example(() => {
    expect run_command("unpack gone") == stopped(2, "gone: no such file or folder")
    expect run_command("unpack ad.json") == stopped(2, "ad.json: this isn't an animation file")

    write_file("empty.json", `{"fps": 30, "timelines": []}`)
    expect run_command("pack empty.json out") == stopped(2, "empty.json: there are no timelines")

    // If this were skipped, a passage would silently lose its protection.
    write_file("typo.json", `{"fps": 30, "timelines": [{"name": "a", "frames": 9, "protect": []}]}`)
    typo = `"timelines[0]": line 1: protect isn't allowed here. Did you mean protected?`
    expect run_command("pack typo.json out") == stopped(2, "typo.json: {typo}")
    expect read_file_bytes("out") is none
  })
}

test "the input isn't overwritten, however it's spelled" with scenarios {
  with_example(() => {
    expect run_command("pack ad.json ./ad.json")
      == stopped(2, "./ad.json: the output would overwrite the input")
    expect read_file_bytes("ad.json") == lemonade
  })
}

test "a missing operand is a bad argument" with scenarios {
  with_example(() => {
    result = run_command("fit ad.anim 6s")
    expect result.exit_code == 2 and result.stdout == "" and result.stderr != ""
  })
}

test "an output that can't be written is reported" with scenarios {
  with_example(() => {
    expect run_command("pack ad.json gone/out") == stopped(3, "gone/out: no such file or folder")
  })
}

test "whatever fails, a packed file is whole or missing" with scenarios {
  with_example(() => check_all_or_nothing("pack ad.json out"))
}

test "the file has the length that was asked for" with scenarios {
  (wanted, frames) = each(("6s", 180), ("30s", 900), ("157", 157), ("65535", 65_535))
  with_example(() => {
    expect run_command("fit ad.anim {wanted} out").exit_code == 0
    expect binary.decode(read_file_bytes("out") else []).timelines[0].frames == frames
  })
}

test "the report shows each adjustment" with scenarios {
  with_example(() => {
    result = run_command("fit ad.anim 6s out")
    expect result.stdout.bytes == six_second_report and result.stderr == ""

    longer = run_command("fit ad.anim 30s out").stdout
    expect longer.contains("  24-60    24-110   36 -> 86    +50     quiet\n")
    expect not longer.contains("busy")
  })
}

test "the length that it already has changes nothing" with scenarios {
  with_example(() => {
    expect run_command("fit ad.anim 15s out").stdout.contains("No passage had to change.")
    expect read_file_bytes("out") == read_file_bytes("ad.anim")
  })
}

test "a refusal names the passages, and leaves the output alone" with scenarios {
  with_example(() => {
    write_file("out", "earlier")
    result = run_command("fit ad.anim 156 out")
    expect result.exit_code == 1 and result.stdout == ""
    expect result.stderr.starts_with(
      "retime: can't make 156 frames (5.2s): the shortest possible is 157 frames (5.23s).\n"
    )
    expect result.stderr.contains(`390-414  protected "lemon spin" in logo`)
    expect result.stderr.contains(`414-450  text "Ask your grocer" in lemonade`)
    expect read_file_bytes("out") == "earlier".bytes
  })
}

test "fit refuses a bad length, a faulty animation and its own input as the output" with scenarios {
  with_example(() => {
    expect run_command("fit ad.anim 7.51s out")
      == stopped(2, "7.51s isn't a whole number of frames at 30 frames a second")
    original = read_file_bytes("ad.anim")
    expect run_command("fit ad.anim 6s ad.anim")
      == stopped(2, "ad.anim: the output would overwrite the input")
    expect read_file_bytes("ad.anim") == original

    write_file("empty.anim", binary.encode(Document { fps: 30, timelines: [] }))
    expect run_command("fit empty.anim 6s out") == stopped(2, "empty.anim: there are no timelines")
  })
}

test "whatever fails, a retimed file is whole or missing" with scenarios {
  with_example(() => check_all_or_nothing("fit ad.anim 6s out"))
}

test "a scene that's badly marked is named, with what it clashes with" with scenarios {
  (span, problem) = each(
    (
      `340, "end": 375`,
      ` has an edge at frame 340, inside protected passage "spin" in logo (325-350)`,
    ),
    (`-1, "end": 50`, `: "optional[1].start": must be 0 to 65535`),
  )
  with_example(() => {
    write_file(
      "bad.json",
      spot.replace(`"opening", "start": 0, "end": 50`, `"ending", "start": ` + span),
    )
    expect run_command("pack bad.json out") == stopped(2, "bad.json: scene \"ending\"{problem}")
    expect read_file_bytes("out") is none
  })
}

test "a file whose scenes clash can be unpacked, but not retimed" with scenarios {
  var faulty = json.decode<Document>(spot)
  faulty.optional[1].end = 51
  with_example(() => {
    write_file("bad.anim", binary.encode(faulty))
    expect run_command("fit bad.anim 6s out")
      == stopped(2, `bad.anim: scene "story" overlaps scene "opening"`)
    expect json.decode<Document>(run_command("unpack bad.anim").stdout) == faulty
  })
}

test "no scene goes if the length can be reached without hurrying" with scenarios {
  expected = """
    375 frames (15s) -> 187 frames (7.48s)

    Adjusted passages
      was      now      frames     change  pace
      25-50    25-26    25 -> 1    -24     quiet
      75-100   51-63    25 -> 12   -13     quiet
      100-175  63-101   75 -> 38   -37     quiet
      195-325  121-161  130 -> 40  -90     quiet
      350-375  186-187  25 -> 1    -24     quiet

    Protected passages
      was      now      frames    timeline  name
      0-25     0-25     25 -> 25  logo      spin
      325-350  161-186  25 -> 25  logo      spin

    Texts
      was      now      frames     minimum  timeline  words
      75-175   51-101   100 -> 50  50       pour      Freshly squeezed
      100-325  63-161   225 -> 98  75       spot      Terms apply
      195-325  121-161  130 -> 40  40       spot      2 for 1

    Timelines
      name  frames      now plays at  what happened
      spot  375 -> 187  0             rewritten
      logo  50 -> 26    0 161         rewritten
      pour  125 -> 75   26            rewritten
    """
  expect_fit(spot, "187 out", expected)
  expect_fit(spot, "187 out --smooth", expected)
}

test "the first scene goes, and no more if that's enough" with scenarios {
  expected = """
    375 frames (15s) -> 150 frames (6s)

    Dropped scenes
      was     frames  name
      50-175  125     story

    Adjusted passages
      was      now      frames     change  pace
      25-49    25-36    24 -> 11   -13     quiet
      195-325  57-114   130 -> 57  -73     quiet
      350-375  139-150  25 -> 11   -14     quiet

    Protected passages
      was      now      frames    timeline  name
      0-25     0-25     25 -> 25  logo      spin
      325-350  114-139  25 -> 25  logo      spin

    Texts
      was      now     frames     minimum  timeline  words
      100-325  37-114  225 -> 77  75       spot      Terms apply
      195-325  57-114  130 -> 57  40       spot      2 for 1

    Timelines
      name    frames      now plays at  what happened
      spot    375 -> 150  0             rewritten
      logo    50 -> 37    0             rewritten
      logo~2  50 -> 36    114           copied from logo
    """
  expect_fit(spot, "6s out", expected)
}

test "a scene that's kept stays, though busy passages have to hurry" with scenarios {
  expected = """
    375 frames (15s) -> 150 frames (6s)
    The quiet passages weren't enough, so busy ones changed speed too.

    Dropped scenes
      was   frames  name
      0-50  50      opening

    Adjusted passages
      was      now      frames     change  pace
      50-75    0-19     25 -> 19   -6      busy
      75-100   19-31    25 -> 12   -13     quiet
      100-175  31-69    75 -> 38   -37     quiet
      175-195  69-84    20 -> 15   -5      busy
      195-325  84-124   130 -> 40  -90     quiet
      350-375  149-150  25 -> 1    -24     quiet

    Protected passages
      was      now      frames    timeline  name
      325-350  124-149  25 -> 25  logo      spin

    Texts
      was      now     frames     minimum  timeline  words
      75-175   19-69   100 -> 50  50       pour      Freshly squeezed
      100-325  31-124  225 -> 93  75       spot      Terms apply
      195-325  84-124  130 -> 40  40       spot      2 for 1

    Timelines
      name  frames      now plays at  what happened
      spot  375 -> 150  0             rewritten
      logo  50 -> 26    124           rewritten
      pour  125 -> 69   0             rewritten
    """
  expect_fit(spot, "6s out --keep story", expected)
}

test "a scene that's given to --drop goes, though there's room for it" with scenarios {
  expected = """
    375 frames (15s) -> 325 frames (13s)
    No passage had to change.

    Dropped scenes
      was   frames  name
      0-50  50      opening

    Protected passages
      was      now      frames    timeline  name
      325-350  275-300  25 -> 25  logo      spin

    Texts
      was      now      frames      minimum  timeline  words
      75-175   25-125   100 -> 100  50       pour      Freshly squeezed
      100-325  50-275   225 -> 225  75       spot      Terms apply
      195-325  145-275  130 -> 130  40       spot      2 for 1

    Timelines
      name  frames      now plays at  what happened
      spot  375 -> 325  0             rewritten
      logo  50 -> 50    275           unchanged
      pour  125 -> 125  0             unchanged
    """
  expect_fit(spot, "13s out --drop opening", expected)
}

test "a cut-down is saved with its jump and its kept scene, and can be cut again" with scenarios {
  with_example(() => {
    expect run_command("fit spot.anim 6s six.anim").exit_code == 0
    expect run_command("unpack six.anim").stdout.bytes == six_second_spot
    expect run_command("fit six.anim 113 less.anim --drop opening").stdout.contains(
      "No passage had to change.\n\nDropped scenes\n  was   frames  name\n  0-37  37      opening\n"
    )
  })
}

test "if no try reaches the length, the one that gets shortest is refused" with scenarios {
  explanation = """
    can't make 100 frames (4s): the shortest possible is 101 frames (4.04s).
    Protected passages take 25 frames:
      325-350  protected "spin" in logo
    Reading time takes 75 frames:
      100-325  text "Terms apply" in spot, which needs 75 frames
    Keeping keyframes and other events in order takes 1 frame:
      350-375  1 passage of at least one frame
    That's with 2 scenes dropped:
      0-50    scene "opening"
      50-175  scene "story"
    """
  with_example(() => {
    expect run_command("fit spot.anim 4s four.anim") == stopped(1, explanation)
    expect read_file_bytes("four.anim") is none
  })
}

test "a scene's name has to be known, and can't be both kept and dropped" with scenarios {
  with_example(() => {
    expect run_command("fit spot.anim 6s out --keep story --keep end")
      == stopped(2, `no optional scene is named "end"`)
    expect run_command("fit ad.anim 6s out --drop story")
      == stopped(2, `no optional scene is named "story"`)
    expect run_command("fit spot.anim 6s out --drop opening --drop story --keep story")
      == stopped(2, `scene "story" is given to both --keep and --drop`)
    expect read_file_bytes("out") is none
  })
}

test "a try is retimed with its drift smoothed, so no frame is held before the cut" with scenarios {
  expected = """
    375 frames (15s) -> 150 frames (6s)

    Dropped scenes
      was     frames  name
      50-175  125     story

    Adjusted passages
      was      now      frames     change  pace
      25-50    25-36    25 -> 11   -14     quiet
      195-325  56-114   130 -> 58  -72     quiet
      350-375  139-150  25 -> 11   -14     quiet

    Protected passages
      was      now      frames    timeline  name
      0-25     0-25     25 -> 25  logo      spin
      325-350  114-139  25 -> 25  logo      spin

    Texts
      was      now     frames     minimum  timeline  words
      100-325  36-114  225 -> 78  75       spot      Terms apply
      195-325  56-114  130 -> 58  40       spot      2 for 1

    Timelines
      name  frames      now plays at  what happened
      spot  375 -> 150  0             rewritten
      logo  50 -> 36    0 114         rewritten
    """
  expect_fit(spot, "6s out --smooth", expected)
}

test "drifts carry on across a cut at any depth, and other moves jump" with scenarios {
  expected = """
    300 frames (12s) -> 200 frames (8s)
    No passage had to change.

    Dropped scenes
      was     frames  name
      50-150  100     story

    Timelines
      name     frames      now plays at  what happened
      harbour  300 -> 200  0             rewritten
      photo    150 -> 50   25            rewritten
    """
  expect_fit(harbour, "8s out --drop story --smooth", expected, eight_second_harbour)
}

test "a move that's a drift with one scene dropped may be too fast with two" with scenarios {
  expected = """
    300 frames (12s) -> 150 frames (6s)
    No passage had to change.

    Dropped scenes
      was      frames  name
      50-150   100     story
      225-275  50      offer

    Timelines
      name     frames      now plays at  what happened
      harbour  300 -> 150  0             rewritten
      photo    150 -> 50   25            rewritten
    """
  expect_fit(harbour, "6s out --drop story --drop offer --smooth", expected, six_second_harbour)
}

test "if no scene goes, --smooth changes nothing" with scenarios {
  arguments = each("ad.anim 6s", "ad.anim 4s", "spot.anim 187", "spot.anim 30s")
  with_example(() => {
    expect run_command("fit {arguments} smooth --smooth") == run_command("fit {arguments} usual")
    expect read_file_bytes("smooth") == read_file_bytes("usual")
  })
}

test "--smooth is in the help, and takes no value" with scenarios {
  with_example(() => {
    expect run_command("fit --help").stdout.contains("--smooth")
    expect run_command("fit --smooth spot.anim 6s out").exit_code == 0
    expect run_command("fit spot.anim 6s out --smooth=yes").exit_code == 2
  })
}

test "like moves are hurried alike, if the text over one has time to spare" with scenarios {
  ad = `
    {"fps": 25, "timelines": [{"name": "ad", "frames": 400,
      "tracks": [{"layer": "can", "property": "x", "keyframes": [
        {"frame": 0, "value": 0}, {"frame": 100, "value": 100}, {"frame": 200, "value": 0}]}],
      "texts": [
        {"layer": "a", "words": "Offer", "start": 100, "end": 300, "minimum": 100},
        {"layer": "b", "words": "Terms", "start": 200, "end": 400, "minimum": 200}]}]}
    `
  expected = """
    400 frames (16s) -> 300 frames (12s)
    The quiet passages weren't enough, so busy ones changed speed too.

    Adjusted passages
      was      now     frames     change  pace
      0-100    0-50    100 -> 50  -50     busy
      100-200  50-100  100 -> 50  -50     busy

    Texts
      was      now      frames      minimum  timeline  words
      100-300  50-200   200 -> 150  100      ad        Offer
      200-400  100-300  200 -> 200  200      ad        Terms

    Timelines
      name  frames      now plays at  what happened
      ad    400 -> 300  0             rewritten
    """
  expect_fit(ad, "12s out", expected)
}

test "a move isn't hurried, nor a scene dropped, while a quiet passage can give" with scenarios {
  ad = `
    {"fps": 25, "timelines": [{"name": "ad", "frames": 300,
      "tracks": [{"layer": "can", "property": "x", "keyframes": [
        {"frame": 0, "value": 0}, {"frame": 50, "value": 100}]}],
      "texts": [
        {"layer": "a", "words": "Offer", "start": 0, "end": 175, "minimum": 175},
        {"layer": "b", "words": "Terms", "start": 150, "end": 300, "minimum": 150},
        {"layer": "c", "words": "New", "start": 0, "end": 50, "minimum": 10}]}],
      "optional": [{"name": "end", "start": 275, "end": 300}]}
    `
  expected = """
    300 frames (12s) -> 250 frames (10s)

    Adjusted passages
      was      now      frames     change  pace
      50-150   50-100   100 -> 50  -50     quiet
      150-175  100-175  25 -> 75   +50     quiet
      175-275  175-235  100 -> 60  -40     quiet
      275-300  235-250  25 -> 15   -10     quiet

    Texts
      was      now      frames      minimum  timeline  words
      0-50     0-50     50 -> 50    10       ad        New
      0-175    0-175    175 -> 175  175      ad        Offer
      150-300  100-250  150 -> 150  150      ad        Terms

    Timelines
      name  frames      now plays at  what happened
      ad    300 -> 250  0             rewritten
    """
  expect_fit(ad, "10s out", expected)
}

test "added time goes under overlapping texts, and costs no move or scene" with scenarios {
  ad = `
    {"fps": 25, "timelines": [{"name": "ad", "frames": 200,
      "tracks": [{"layer": "can", "property": "x", "keyframes": [
        {"frame": 0, "value": 0}, {"frame": 50, "value": 100}]}],
      "texts": [
        {"layer": "a", "words": "Offer", "start": 50, "end": 150, "minimum": 200},
        {"layer": "b", "words": "Terms", "start": 100, "end": 200, "minimum": 200}]}],
      "optional": [{"name": "pour", "start": 0, "end": 50}]}
    `
  expected = """
    200 frames (8s) -> 300 frames (12s)

    Adjusted passages
      was      now      frames     change  pace
      100-150  100-250  50 -> 150  +100    quiet

    Texts
      was      now      frames      minimum  timeline  words
      50-150   50-250   100 -> 200  200      ad        Offer
      100-200  100-300  100 -> 200  200      ad        Terms

    Timelines
      name  frames      now plays at  what happened
      ad    200 -> 300  0             rewritten
    """
  expect_fit(ad, "12s out", expected)
}

test "a clip isn't copied for an odd frame that another rounding would save" with scenarios {
  ad = `
    {"fps": 25, "timelines": [
      {"name": "ad", "frames": 300,
       "tracks": [{"layer": "sky", "property": "x", "keyframes": [
         {"frame": 175, "value": 0}, {"frame": 200, "value": 1}]}],
       "clips": [
         {"layer": "a", "clip": "logo", "start": 0},
         {"layer": "b", "clip": "logo", "start": 50},
         {"layer": "c", "clip": "logo", "start": 100}]},
      {"name": "logo", "frames": 50}]}
    `
  expected = """
    300 frames (12s) -> 375 frames (15s)

    Adjusted passages
      was      now      frames      change  pace
      0-50     0-62     50 -> 62    +12     quiet
      50-100   62-124   50 -> 62    +12     quiet
      100-150  124-186  50 -> 62    +12     quiet
      150-175  186-218  25 -> 32    +7      quiet
      175-200  218-250  25 -> 32    +7      quiet
      200-300  250-375  100 -> 125  +25     quiet

    Timelines
      name  frames      now plays at  what happened
      ad    300 -> 375  0             rewritten
      logo  50 -> 62    0 62 124      rewritten
    """
  expect_fit(ad, "15s out", expected)
}

const pan = `
  {"fps": 25, "timelines": [
    {"name": "ad", "frames": 200,
     "tracks": [{"layer": "sky", "property": "x", "keyframes": [
       {"frame": 0, "value": 0}, {"frame": 200, "value": -8}]}],
     "clips": [{"layer": "a", "clip": "logo", "start": 50}]},
    {"name": "logo", "frames": 50, "protected": [{"name": "spin", "start": 0, "end": 25}]}]}
  `

test "a pan gets keyframes at the edges of a clip's protected passage" with scenarios {
  expected = """
    200 frames (8s) -> 375 frames (15s)

    Adjusted passages
      was      now      frames      change  pace
      0-50     0-100    50 -> 100   +50     quiet
      75-100   125-175  25 -> 50    +25     quiet
      100-200  175-375  100 -> 200  +100    quiet

    Protected passages
      was    now      frames    timeline  name
      50-75  100-125  25 -> 25  logo      spin

    Timelines
      name  frames      now plays at  what happened
      ad    200 -> 375  0             rewritten, with 2 keyframes added at protected edges
      logo  50 -> 75    100           rewritten
    """
  expect_fit(pan, "15s out", expected, fifteen_second_pan)
}

test "an input that's refused as the output is unchanged" with scenarios {
  scenarios.run(main, autostart: false, () => {
    write_and_pack("pan", pan)
    original = read_file_bytes("pan.anim")
    expect run_command("fit pan.anim 15s pan.anim")
      == stopped(2, "pan.anim: the output would overwrite the input")
    expect read_file_bytes("pan.anim") == original
  })
}

test "when lengthening, a quiet passage may keep one frame before an overlap grows" with scenarios {
  ad = `
    {"fps": 25, "timelines": [{"name": "ad", "frames": 200, "texts": [
      {"layer": "a", "words": "Offer", "start": 50, "end": 150, "minimum": 200},
      {"layer": "b", "words": "Terms", "start": 100, "end": 200, "minimum": 200}]}]}
    `
  expected = """
    200 frames (8s) -> 300 frames (12s)

    Adjusted passages
      was      now      frames     change  pace
      0-50     0-1      50 -> 1    -49     quiet
      50-100   1-100    50 -> 99   +49     quiet
      100-150  100-201  50 -> 101  +51     quiet
      150-200  201-300  50 -> 99   +49     quiet

    Texts
      was      now      frames      minimum  timeline  words
      50-150   1-201    100 -> 200  200      ad        Offer
      100-200  100-300  100 -> 200  200      ad        Terms

    Timelines
      name  frames      now plays at  what happened
      ad    200 -> 300  0             rewritten
    """
  expect_fit(ad, "12s out", expected)
}

test "a text may get an odd frame that it doesn't need, to save a copy" with scenarios {
  ad = `
    {"fps": 25, "timelines": [
      {"name": "ad", "frames": 200,
       "clips": [
         {"layer": "a", "clip": "logo", "start": 0}, {"layer": "b", "clip": "logo", "start": 50}],
       "texts": [{"layer": "t", "words": "Terms", "start": 100, "end": 200, "minimum": 80}]},
      {"name": "logo", "frames": 50}]}
    `
  expected = """
    200 frames (8s) -> 151 frames (6.04s)

    Adjusted passages
      was      now     frames     change  pace
      0-50     0-35    50 -> 35   -15     quiet
      50-100   35-70   50 -> 35   -15     quiet
      100-200  70-151  100 -> 81  -19     quiet

    Texts
      was      now     frames     minimum  timeline  words
      100-200  70-151  100 -> 81  80       ad        Terms

    Timelines
      name  frames      now plays at  what happened
      ad    200 -> 151  0             rewritten
      logo  50 -> 35    0 35          rewritten
    """
  expect_fit(ad, "151 out", expected)
}
