// These tests run the real main on a simulated machine.
import server/scenarios { CommandResult, run_command, start_command, write_file }

const example_purchases: Str = embed "../example/purchases.csv"
const example_returns: Str = embed "../example/returns.csv"
const example_notes: Str = embed "../example/notes.txt"
const return_columns = "return,date,shop,title,copies\n"

fn with_tool(scene: fn()) {
  files = [("bought", example_purchases.bytes), ("sent", example_returns.bytes)]
  scenarios.run(main, autostart: false, files: files, scene)
}

test "the example" with scenarios {
  with_tool(() => {
    expect run_command("bought sent") == CommandResult { stdout: example_notes }
  })
}

test "--from leaves out an earlier return, whose copies aren't credited again" with scenarios {
  with_tool(() => {
    notes = run_command("bought sent --from 2026-12-10").stdout
    expect not notes.contains("R-7") and not notes.contains("Owl Books")
    expect notes.contains("Copies: 3 sent back, 1 accepted, 2 refused")
    expect run_command("bought sent --from 2026-12-11").stdout == "No books were sent back.\n"
    expect run_command("bought sent --from 2026-13-01").exit_code == 2
  })
}

test "a file with no returns" with scenarios {
  with_tool(() => {
    write_file("sent", return_columns)
    expect run_command("bought sent") == CommandResult { stdout: "No books were sent back.\n" }
  })
}

test "a bad or missing file prints no notes" with scenarios {
  with_tool(() => {
    expect run_command("sent bought") == CommandResult {
      exit_code: 1,
      stderr: "bookcredit: sent: there's no column named invoice\n",
    }

    expect run_command("bought x")
      == CommandResult { exit_code: 2, stderr: "bookcredit: x: no such file or folder\n" }
    expect run_command("bought").exit_code == 2
  })
}

test "a name can't add lines to a note, or control the terminal" with scenarios {
  with_tool(() => {
    write_file("sent", "{return_columns}R,2026-01-01,\"a\nb\u{1b}\",\"c\nd\u{1b}\",1\n")
    notes = run_command("bought sent").stdout
    expect notes.starts_with("== a\u{fffd}b\u{fffd} ==\n") and notes.contains("c\u{fffd}d\u{fffd}")
    expect not notes.contains("\u{1b}")
  })
}

test "a reader that goes away ends the tool with 141" with scenarios {
  with_tool(() => {
    process = start_command("bought sent")
    process.close_output()
    expect process.wait_for_exit(1m) == 141
  })
}
