// These tests run the real main on a simulated machine.
import server/scenarios { CommandResult, check_all_or_nothing, read_file_bytes, run_command }
import server/scenarios { write_file }

const lemonade: [u8] = embed "../examples/lemonade.json"

// Runs a test's commands on a machine that has the example as ad.json and ad.anim.
fn with_example(scene: fn()) {
  scenarios.run(main, autostart: false, () => {
    write_file("ad.json", lemonade)
    expect run_command("pack ad.json ad.anim") == CommandResult {}
    scene()
  })
}

fn stopped(exit_code: u8, message: Str) -> CommandResult {
  CommandResult { exit_code, stderr: "retime: {message}\n" }
}

test "an animation that's unpacked packs to the same bytes" with scenarios {
  with_example(() => {
    write_file("again.json", run_command("unpack ad.anim").stdout)
    expect run_command("pack again.json again.anim") == CommandResult {}
    expect read_file_bytes("again.anim") == read_file_bytes("ad.anim")
  })
}

test "a bad input is named, and nothing is written" with scenarios {
  with_example(() => {
    expect run_command("unpack gone") == stopped(2, "gone: no such file or folder")
    expect run_command("unpack ad.json") == stopped(2, "ad.json: this isn't an animation file")

    write_file("empty.json", `{"fps": 30, "timelines": []}`)
    expect run_command("pack empty.json out") == stopped(2, "empty.json: there are no timelines")

    // If this were skipped, a passage would silently lose its protection.
    write_file("typo.json", `{"fps": 30, "timelines": [{"name": "a", "frames": 9, "protect": []}]}`)
    typo = `"timelines[0]": line 1: protect isn't allowed here. Did you mean protected?`
    expect run_command("pack typo.json out") == stopped(2, "typo.json: {typo}")
    expect read_file_bytes("out") is none
  })
}

test "the input isn't overwritten, however it's spelled" with scenarios {
  with_example(() => {
    expect run_command("pack ad.json ./ad.json")
      == stopped(2, "./ad.json: the output would overwrite the input")
    expect read_file_bytes("ad.json") == lemonade
  })
}

test "an output that can't be written is reported" with scenarios {
  with_example(() => {
    expect run_command("pack ad.json gone/out") == stopped(3, "gone/out: no such file or folder")
  })
}

test "whatever fails, a packed file is whole or missing" with scenarios {
  with_example(() => check_all_or_nothing("pack ad.json out"))
}
