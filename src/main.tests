// These tests run the real main on a simulated machine.
import server/scenarios { CommandResult, run_command, start_command }

const example_before: Str = embed "../examples/before.json"
const example_after: Str = embed "../examples/after.json"
const example_report: Str = embed "../examples/report.txt"

const undamaged = `
  {
    "canvas": {"top_left": [0, 0], "bottom_right": [600, 900], "width_mm": 600},
    "tolerance_mm": 0.5,
    "marks": [
      {"name": "A", "at": [0, 0]}, {"name": "B", "at": [600, 0]}, {"name": "C", "at": [0, 900]}
    ],
    "cracks": [],
    "losses": []
  }
  `

fn with_tool(scene: fn()) {
  files = [("undamaged.json", undamaged), ("empty.json", "\{}")]
  scenarios.run(main, autostart: false, files: files.map(x => (x.0, x.1.bytes)), scene)
}

test "the example's report is as shown" with scenarios {
  with_tool(() => {
    scenarios.write_file("before.json", example_before)
    scenarios.write_file("after.json", example_after)
    expect run_command("before.json after.json") == CommandResult { stdout: example_report }
  })
}

test "an undamaged painting has no findings" with scenarios {
  with_tool(() => {
    expect run_command("undamaged.json undamaged.json").stdout.contains("Findings: none.")
  })
}

test "maps that can't be aligned are refused" with scenarios {
  with_tool(() => {
    scenarios.write_file("bent.json", undamaged.replace("[600, 0]", "[600, 9]"))
    expect run_command("undamaged.json bent.json") == CommandResult {
      exit_code: 1,
      stderr: "loancheck: the marks disagree by more than the tolerance: "
        + "the worst, \"A\", is 3.74 mm off\n",
    }
  })
}

test "a map that's missing or invalid is named, and nothing is reported" with scenarios {
  with_tool(() => {
    expect run_command("undamaged.json x")
      == CommandResult { exit_code: 2, stderr: "loancheck: \"x\": no such file or folder\n" }
    expect run_command("empty.json undamaged.json")
      == CommandResult { exit_code: 1, stderr: "loancheck: empty.json: \"marks\": is needed\n" }
    expect run_command("undamaged.json").exit_code == 2
    expect run_command("--help").stdout.contains("usage")
  })
}

test "a reader that goes away ends the tool with 141" with scenarios {
  with_tool(() => {
    process = start_command("undamaged.json undamaged.json")
    process.close_output()
    expect process.wait_for_exit(1m) == 141
  })
}
