// These tests run the real main on a simulated machine.
import json
import server/scenarios { CommandResult, run_command, start_command }
import ./margin { abridged }
import ./sketch { portrait }

const example_before: Str = embed "../examples/before.json"
const example_after: Str = embed "../examples/after.json"
const example_report: Str = embed "../examples/report.txt"

const undamaged = `
  {
    "canvas": {"top_left": [0, 0], "bottom_right": [600, 900], "width_mm": 600},
    "tolerance_mm": 0.5,
    "marks": [
      {"name": "A", "at": [0, 0]}, {"name": "B", "at": [600, 0]}, {"name": "C", "at": [0, 900]}
    ],
    "cracks": [],
    "losses": []
  }
  `

fn with_tool(scene: fn()) {
  files = [("undamaged.json", undamaged), ("empty.json", "\{}")]
  scenarios.run(main, autostart: false, files: files.map(x => (x.0, x.1.bytes)), scene)
}

test "the example's report is as shown" with scenarios {
  with_tool(() => {
    scenarios.write_file("before.json", example_before)
    scenarios.write_file("after.json", example_after)
    expect run_command("before.json after.json") == CommandResult { stdout: example_report }
  })
}

test "an undamaged painting has no findings" with scenarios {
  with_tool(() => {
    expect run_command("undamaged.json undamaged.json").stdout.contains("Findings: none.")
  })
}

test "maps that can't be aligned are refused" with scenarios {
  with_tool(() => {
    scenarios.write_file("bent.json", undamaged.replace("[600, 0]", "[600, 9]"))
    expect run_command("undamaged.json bent.json") == CommandResult {
      exit_code: 1,
      stderr: "loancheck: the marks disagree by more than the tolerance: "
        + "the worst, \"A\", is 3.74 mm off\n",
    }
  })
}

test "a map that's missing or invalid is named, and nothing is reported" with scenarios {
  with_tool(() => {
    expect run_command("undamaged.json x")
      == CommandResult { exit_code: 2, stderr: "loancheck: \"x\": no such file or folder\n" }
    expect run_command("empty.json undamaged.json")
      == CommandResult { exit_code: 1, stderr: "loancheck: empty.json: \"marks\": is needed\n" }
    expect run_command("undamaged.json").exit_code == 2
    expect run_command("--help").stdout.contains("usage")
  })
}

test "a reader that goes away ends the tool with 141" with scenarios {
  with_tool(() => {
    process = start_command("undamaged.json undamaged.json")
    process.close_output()
    expect process.wait_for_exit(1m) == 141
  })
}

// Runs the tool on two maps, with these options.
fn run_on(options: Str, before: MapFile, after: MapFile) -> CommandResult {
  scenarios.write_file("before.json", json.encode(before))
  scenarios.write_file("after.json", json.encode(after))
  run_command("{options} before.json after.json".trim())
}

// The second map has 630 for 600 in its third mark.
fn mistyped() -> (MapFile, MapFile) {
  before = portrait(["c1: 100,100 140,100"], "0,0 600,0 600,800 0,800 300,100")
  (before, portrait(["K1: 100,100 150,100"], "0,0 600,0 630,800 0,800 300,100"))
}

test "marks that are left out are named once, in the first map's order" with scenarios {
  with_tool(() => {
    (before, after) = mistyped()
    for options in ["--without M5 --without M3", "--without M3 --without M5 --without M3"] {
      ran = run_on(options, before, after)
      expect ran.exit_code == 0 and abridged(ran.stdout, "Marks:") == """
        Marks: 3 shared, and at most 0.00 mm off.
        Marks left out on request: M3, M5.
        Scale: one unit of the second map is 1.0000 mm.
        Tolerance: 0.5 mm as stated, and 0.500 mm allowing for the alignment.
        Margin: 1.366 mm, since the marks may be off too.
        Growth counts only what lies beyond that margin.
        SUMMARY
        Features: 1 on the first map, 1 on the second.
        Findings: 1 grown.
        GROWTH BY REGION
        Region         Crack growth  Loss growth  Unknown cracks  Unknown losses
        top left             8.6 mm            -               -               -
        Total                8.6 mm            -               -               -
        UNDER THE MICROSCOPE
            X      Y  Region    Kind     Size  Why                           Findings
        145.7  100.0  top left  crack  8.6 mm  growth: are its edges fresh?  1
        FINDINGS
        No.  Kind   Verdict  Growth  Unknown  First map -> second map
          1  crack  grown    8.6 mm        -  c1 -> K1
        """
    }
  })
}

test "leaving out a mark that isn't shared is a wrong command line" with scenarios {
  with_tool(() => {
    expect run_command("--without -A undamaged.json undamaged.json") == CommandResult {
      exit_code: 2,
      stderr: "loancheck: can't leave out \"-A\", which isn't a mark that both maps have\n",
    }
  })
}
