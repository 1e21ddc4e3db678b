// These tests run the real main on a simulated machine.
import json
import random
import server/scenarios { CommandResult, run_command, start_command }
import ./outcomes { abridged }
import ./random_maps { damaged, first_map, with_eight_marks }
import ./sketch { eight_marks, portrait, positions }

const example_before: Str = embed "../examples/before.json"
const example_after: Str = embed "../examples/after.json"
const example_report: Str = embed "../examples/report.txt"

const undamaged = `
  {
    "canvas": {"top_left": [0, 0], "bottom_right": [600, 900], "width_mm": 600},
    "tolerance_mm": 0.5,
    "marks": [
      {"name": "A", "at": [0, 0]}, {"name": "B", "at": [600, 0]}, {"name": "C", "at": [0, 900]}
    ],
    "cracks": [],
    "losses": []
  }
  `

fn with_tool(scene: fn()) {
  files = [("undamaged.json", undamaged), ("empty.json", "\{}")]
  scenarios.run(main, autostart: false, files: files.map(x => (x.0, x.1.bytes)), scene)
}

test "the example's report is as shown" with scenarios {
  with_tool(() => {
    scenarios.write_file("before.json", example_before)
    scenarios.write_file("after.json", example_after)
    expect run_command("before.json after.json") == CommandResult { stdout: example_report }
  })
}

test "an undamaged painting has no findings" with scenarios {
  with_tool(() => {
    expect run_command("undamaged.json undamaged.json").stdout.contains("Findings: none.")
  })
}

test "maps that can't be aligned are refused" with scenarios {
  with_tool(() => {
    scenarios.write_file("bent.json", undamaged.replace("[600, 0]", "[600, 9]"))
    expect run_command("undamaged.json bent.json") == CommandResult {
      exit_code: 1,
      stderr: "loancheck: the marks disagree by more than the tolerance: "
        + "the worst, \"A\", is 3.74 mm off\n",
    }
  })
}

test "a map that's missing or invalid is named, and nothing is reported" with scenarios {
  with_tool(() => {
    expect run_command("undamaged.json x")
      == CommandResult { exit_code: 2, stderr: "loancheck: \"x\": no such file or folder\n" }
    expect run_command("empty.json undamaged.json")
      == CommandResult { exit_code: 1, stderr: "loancheck: empty.json: \"marks\": is needed\n" }
    expect run_command("undamaged.json").exit_code == 2
    expect run_command("--help").stdout.contains("usage")
  })
}

test "a reader that goes away ends the tool with 141" with scenarios {
  with_tool(() => {
    process = start_command("undamaged.json undamaged.json")
    process.close_output()
    expect process.wait_for_exit(1m) == 141
  })
}

// Runs the tool on two maps, with these options.
fn run_on(options: Str, before: MapFile, after: MapFile) -> CommandResult {
  scenarios.write_file("before.json", json.encode(before))
  scenarios.write_file("after.json", json.encode(after))
  run_command("{options} before.json after.json".trim())
}

// The second map has 630 for 600 in its third mark.
fn mistyped() -> (MapFile, MapFile) {
  before = portrait(["c1: 100,100 140,100"], "0,0 600,0 600,800 0,800 300,100")
  (before, portrait(["K1: 100,100 150,100"], "0,0 600,0 630,800 0,800 300,100"))
}

test "marks that are left out are named once, in the first map's order" with scenarios {
  with_tool(() => {
    (before, after) = mistyped()
    for options in ["--without M5 --without M3", "--without M3 --without M5 --without M3"] {
      ran = run_on(options, before, after)
      expect ran.exit_code == 0 and abridged(ran.stdout, "Marks:") == """
        Marks: 3 shared, and at most 0.00 mm off.
        Marks left out on request: M3, M5.
        Scale: one unit of the second map is 1.0000 mm.
        Tolerance: 0.5 mm as stated, and 0.500 mm allowing for the alignment.
        Margin: 1.366 mm, since the marks may be off too.
        Growth counts only what lies beyond that margin.
        SUMMARY
        Features: 1 on the first map, 1 on the second.
        Findings: 1 grown.
        GROWTH BY REGION
        Region         Crack growth  Loss growth  Unknown cracks  Unknown losses
        top left             8.6 mm            -               -               -
        Total                8.6 mm            -               -               -
        UNDER THE MICROSCOPE
            X      Y  Region    Kind     Size  Why                           Findings
        145.7  100.0  top left  crack  8.6 mm  growth: are its edges fresh?  1
        FINDINGS
        No.  Kind   Verdict  Growth  Unknown  First map -> second map
          1  crack  grown    8.6 mm        -  c1 -> K1
        """
    }
  })
}

test "leaving out a mark that isn't shared is a wrong command line" with scenarios {
  with_tool(() => {
    expect run_command("--without -A undamaged.json undamaged.json") == CommandResult {
      exit_code: 2,
      stderr: "loancheck: can't leave out \"-A\", which isn't a mark that both maps have\n",
    }
  })
}

// The second map is in centimeters, with y upward, and its canvas is 0.4% taller.
fn stretched() -> (MapFile, MapFile) {
  before =
    portrait(["c1: 100,100 140,100", "c2: 450,780 490,780", "l1: 290,20 310,20 310,30 290,30"])
  after = portrait(
    [
      "K1: 15,79.96 20,79.96",
      "K2: 50,11.688 54,11.688",
      "m1: 34,87.992 36,87.992 36,86.988 34,86.988",
    ],
    "5,90 65,90 65,9.68 5,9.68",
  )
  (before, after)
}

test "a stretched canvas is aligned on request" with scenarios {
  with_tool(() => {
    (before, after) = stretched()
    ran = run_on("--fit stretch", before, after)
    expect ran.exit_code == 0 and abridged(ran.stdout, "Marks:") == """
      Marks: 4 shared, and at most 0.00 mm off.
      Fit: stretch, with a margin that allows for one wrong mark.
      Scale: one unit of the second map is 9.9602 to 10.0000 mm, at the canvas's center.
      Tolerance: 0.5 mm as stated, and 0.500 mm allowing for the alignment.
      Margin: 2.000 mm, since the marks may be off too.
      Growth counts only what lies beyond that margin.
      SUMMARY
      Features: 3 on the first map, 3 on the second.
      Findings: 1 grown, 2 unchanged.
      GROWTH BY REGION
      Region         Crack growth  Loss growth  Unknown cracks  Unknown losses
      top left             8.0 mm            -               -               -
      Total                8.0 mm            -               -               -
      UNDER THE MICROSCOPE
          X      Y  Region    Kind     Size  Why                           Findings
      146.0  100.0  top left  crack  8.0 mm  growth: are its edges fresh?  1
      FINDINGS
      No.  Kind   Verdict    Growth  Unknown  First map -> second map
        1  crack  grown      8.0 mm        -  c1 -> K1
        2  crack  unchanged       -        -  c2 -> K2
        3  loss   unchanged       -        -  l1 -> m1
      """
  })
}

test "a wrong mark that a stretch bends to widens the margin" with scenarios {
  with_tool(() => {
    after = portrait(["K1: 5,5 5,25"], "1.9,0 600,0 600,800 0,800")
    ran = run_on("--fit stretch", portrait(["c1: 5,5 5,25"]), after)
    expect ran.exit_code == 0 and abridged(ran.stdout, "Marks:") == """
      Marks: 4 shared, and at most 0.48 mm off.
      Fit: stretch, with a margin that allows for one wrong mark.
      Scale: one unit of the second map is 0.9998 to 1.0018 mm, at the canvas's center.
      Tolerance: 0.5 mm as stated, and 1.930 mm allowing for the alignment.
      Margin: 3.433 mm, since the marks may be off too.
      Growth counts only what lies beyond that margin.
      SUMMARY
      Features: 1 on the first map, 1 on the second.
      Findings: 1 unchanged.
      GROWTH BY REGION
      Region         Crack growth  Loss growth  Unknown cracks  Unknown losses
      UNDER THE MICROSCOPE
      None.
      FINDINGS
      No.  Kind   Verdict    Growth  Unknown  First map -> second map
        1  crack  unchanged       -        -  c1 -> K1
      """
  })
}

const photographed_corners =
  "716.57754,271.657754 3243.523316,325.388601 3126.760563,3517.370892 840.57971,3561.352657"

// The second map of a portrait with those eight marks, in a photograph's pixels.
fn photographed(features: [Str]) -> MapFile {
  sides = "2000,298.947368 3182.26601,2000 2000,3539.047619 781.725888,2000"
  portrait(features, "{photographed_corners} {sides}")
}

test "a photograph that was taken off square is aligned on request" with scenarios {
  with_tool(() => {
    var before =
      portrait(["c1: 100,100 140,100", "c2: 280,400 320,400", "c3: 500,700 530,700"], eight_marks)
    before.not_examined = [positions("480,20 560,20 560,80 480,80")]
    var after = photographed([
      "K1: 1160.104987,727.559055 1371.938817,730.893375",
      "K2: 1919.91992,2000 2088.302426,2000",
      "K3: 2827.943079,536.610608 2909.795813,538.123546",
      "K4: 1063.871282,3181.862506 1182.083739,3180.136319",
    ])
    label = "2689.655172,3083.524904 2992.366412,3079.389313 2987.654321,3227.730294 2686.367969,3232.411821"
    after.not_examined = [positions(label)]
    ran = run_on("--fit perspective", before, after)
    expect ran.exit_code == 0 and abridged(ran.stdout, "Marks:") == """
      Marks: 8 shared, and at most 0.00 mm off.
      Fit: perspective, with a margin that allows for one wrong mark.
      Scale: one unit of the second map is 0.2475 to 0.2500 mm, at the canvas's center.
      Tolerance: 0.5 mm as stated, and 0.500 mm allowing for the alignment.
      Margin: 2.750 mm, since the marks may be off too.
      Growth counts only what lies beyond that margin.
      SUMMARY
      Features: 3 on the first map, 4 on the second.
      Findings: 1 grown, 1 new, 1 unknown, 1 not rechecked, 1 doubtful.
      GROWTH BY REGION
      Region         Crack growth  Loss growth  Unknown cracks  Unknown losses
      top left             7.3 mm            -               -               -
      top right                 -            -         20.0 mm               -
      bottom left         30.0 mm            -               -               -
      Total               37.3 mm            -         20.0 mm               -
      UNDER THE MICROSCOPE
          X      Y  Region        Kind      Size  Why                                  Findings
      146.4  100.0  top left      crack   7.3 mm  growth: are its edges fresh?         1
       75.0  700.0  bottom left   crack  30.0 mm  new: are its edges fresh?            5
      321.3  400.0  center        crack   1.6 mm  doubtful: growth, or the drawing?    2
      510.0   50.0  top right     crack  20.0 mm  not examined before: old or fresh?   4
      515.0  700.0  bottom right  crack  30.0 mm  not examined after: has it changed?  3
      FINDINGS
      No.  Kind   Verdict         Growth  Unknown  First map -> second map
        1  crack  grown           7.3 mm        -  c1 -> K1
        2  crack  doubtful             -        -  c2 -> K2
        3  crack  not rechecked        -        -  c3 -> (none)
        4  crack  unknown              -  20.0 mm  (none) -> K3
        5  crack  new            30.0 mm        -  (none) -> K4
      """
  })
}

fn refusal(message: Str) -> CommandResult {
  CommandResult { exit_code: 1, stderr: "loancheck: {message}\n" }
}

test "a looser fit's refusals say what's wrong" with scenarios {
  with_tool(() => {
    expect run_command("--fit stretch undamaged.json undamaged.json")
      == refusal("the maps need at least 4 marks with the same names")
    expect run_on("--fit perspective", portrait([]), portrait([]))
      == refusal("the maps need at least 5 marks with the same names")

    centered = portrait([], "0,0 600,0 600,800 0,800 300,400")
    expect run_on("--fit perspective", centered, portrait([], "{photographed_corners} 2000,2000"))
      == refusal(
        "this fit can't allow for one wrong mark, so the maps need more marks, better spread"
      )

    runaway = photographed(["K2: 2000,2000 2000,219005.714286"])
    expect run_on("--fit perspective", portrait([], eight_marks), runaway)
      == refusal("a point of the second map is on or past the horizon of its perspective")

    expect run_command("--fit affine undamaged.json undamaged.json").exit_code == 2
  })
}

test "marks that disagree are still refused, with an option to try" with scenarios {
  with_tool(() => {
    disagree = "the marks disagree by more than the tolerance: the worst,"
    (before, taller) = stretched()
    expect run_on("", before, taller)
      == refusal("{disagree} \"M3\", is 0.96 mm off; the maps would be accepted with --fit stretch")
    (first, second) = mistyped()
    expect run_on("--fit plain", first, second)
      == refusal("{disagree} \"M3\", is 15.29 mm off; the maps would be accepted with --without M3")
  })
}

test "a requested tolerance takes the place of the maps'" with scenarios {
  with_tool(() => {
    before = portrait(["c1: 100,100 140,100", "c2: 450,700 490,700"])
    after = portrait(["K1: 100,100 150,100", "K2: 450,700 470,701.8 490,700"])
    ran = run_on("--tolerance 2", before, after)
    expect ran.exit_code == 0 and abridged(ran.stdout, "Marks:") == """
      Marks: 4 shared, and at most 0.00 mm off.
      Scale: one unit of the second map is 1.0000 mm.
      Tolerance: 2 mm on request, and 2.000 mm allowing for the alignment.
      Margin: 4.828 mm, since the marks may be off too.
      Growth counts only what lies beyond that margin.
      SUMMARY
      Features: 2 on the first map, 2 on the second.
      Findings: 1 grown, 1 unchanged.
      GROWTH BY REGION
      Region         Crack growth  Loss growth  Unknown cracks  Unknown losses
      top left             5.2 mm            -               -               -
      Total                5.2 mm            -               -               -
      UNDER THE MICROSCOPE
          X      Y  Region    Kind     Size  Why                           Findings
      147.4  100.0  top left  crack  5.2 mm  growth: are its edges fresh?  1
      FINDINGS
      No.  Kind   Verdict    Growth  Unknown  First map -> second map
        1  crack  grown      5.2 mm        -  c1 -> K1
        2  crack  unchanged       -        -  c2 -> K2
      """
  })
}

test "maps that state no tolerance need one to be requested" with scenarios {
  with_tool(() => {
    before = MapFile { ..portrait(["c1: 100,100 140,100"]), tolerance_mm: none }
    after = MapFile { ..portrait(["K1: 100,100 150,100"]), tolerance_mm: none }
    expect run_on("", before, after)
      == refusal("neither map states a tolerance_mm, so give one with --tolerance")
    ran = run_on("--tolerance 0.50", before, after)
    expect ran.exit_code == 0 and abridged(ran.stdout, "Marks:") == """
      Marks: 4 shared, and at most 0.00 mm off.
      Scale: one unit of the second map is 1.0000 mm.
      Tolerance: 0.5 mm on request, and 0.500 mm allowing for the alignment.
      Margin: 1.207 mm, since the marks may be off too.
      Growth counts only what lies beyond that margin.
      SUMMARY
      Features: 1 on the first map, 1 on the second.
      Findings: 1 grown.
      GROWTH BY REGION
      Region         Crack growth  Loss growth  Unknown cracks  Unknown losses
      top left             8.8 mm            -               -               -
      Total                8.8 mm            -               -               -
      UNDER THE MICROSCOPE
          X      Y  Region    Kind     Size  Why                           Findings
      145.6  100.0  top left  crack  8.8 mm  growth: are its edges fresh?  1
      FINDINGS
      No.  Kind   Verdict  Growth  Unknown  First map -> second map
        1  crack  grown    8.8 mm        -  c1 -> K1
      """
  })
}

test "marks that disagree by the maps' tolerance may agree by a requested one" with scenarios {
  with_tool(() => {
    before = portrait(["c1: 280,400 320,400"])
    after = portrait(["K1: 33,49.84 37,49.84"], "5,90 65,90 65,9.68 5,9.68")
    ran = run_on("--tolerance 1.25", before, after)
    expect ran.exit_code == 0 and abridged(ran.stdout, "Marks:") == """
      Marks: 4 shared, and at most 0.96 mm off.
      Scale: one unit of the second map is 9.9744 mm.
      Tolerance: 1.25 mm on request, and 2.208 mm allowing for the alignment.
      Margin: 3.018 mm, since the marks may be off too.
      Growth counts only what lies beyond that margin.
      SUMMARY
      Features: 1 on the first map, 1 on the second.
      Findings: 1 unchanged.
      GROWTH BY REGION
      Region         Crack growth  Loss growth  Unknown cracks  Unknown losses
      UNDER THE MICROSCOPE
      None.
      FINDINGS
      No.  Kind   Verdict    Growth  Unknown  First map -> second map
        1  crack  unchanged       -        -  c1 -> K1
      """
  })
}

test "the advice goes by a requested tolerance" with scenarios {
  with_tool(() => {
    before = portrait(["c1: 100,100 140,100"], "0,0 600,0 600,800 0,800 300,100")
    after = portrait(["K1: 15,79.96 20,79.96"], "5,90 65,90 68,9.68 5,9.68 35,79.96")
    ran = run_on("--tolerance 1.5", before, after)
    expect ran.exit_code == 1 and ran.stdout == "" and ran.stderr.ends_with(" --without M3\n")
  })
}

test "a tolerance can be requested with a looser fit and a mark left out" with scenarios {
  with_tool(() => {
    var before =
      portrait(["c1: 100,100 140,100", "c2: 280,400 320,400"], "0,0 600,0 600,800 0,800 300,100")
    before.not_examined = [positions("480,20 560,20 560,80 480,80")]
    after = portrait(
      ["K1: 15,79.96 20,79.96", "K2: 33,49.84 37.24,49.84", "K3: 51,84.98 54,84.98"],
      "5,90 65,90 65,9.68 5,9.68 38,79.96",
    )
    ran = run_on("--tolerance 1 --fit stretch --without M5", before, after)
    expect ran.exit_code == 0 and abridged(ran.stdout, "Marks:") == """
      Marks: 4 shared, and at most 0.00 mm off.
      Marks left out on request: M5.
      Fit: stretch, with a margin that allows for one wrong mark.
      Scale: one unit of the second map is 9.9602 to 10.0000 mm, at the canvas's center.
      Tolerance: 1 mm on request, and 1.000 mm allowing for the alignment.
      Margin: 4.000 mm, since the marks may be off too.
      Growth counts only what lies beyond that margin.
      SUMMARY
      Features: 2 on the first map, 3 on the second.
      Findings: 1 grown, 1 partly unknown, 1 doubtful.
      GROWTH BY REGION
      Region         Crack growth  Loss growth  Unknown cracks  Unknown losses
      top left             6.0 mm            -               -               -
      top right           16.0 mm            -         14.0 mm               -
      Total               22.0 mm            -         14.0 mm               -
      UNDER THE MICROSCOPE
          X      Y  Region     Kind      Size  Why                                 Findings
      468.0   50.0  top right  crack  16.0 mm  growth: are its edges fresh?        3
      147.0  100.0  top left   crack   6.0 mm  growth: are its edges fresh?        1
      321.7  400.0  center     crack   1.4 mm  doubtful: growth, or the drawing?   2
      483.0   50.0  top right  crack  14.0 mm  not examined before: old or fresh?  3
      FINDINGS
      No.  Kind   Verdict          Growth  Unknown  First map -> second map
        1  crack  grown            6.0 mm        -  c1 -> K1
        2  crack  doubtful              -        -  c2 -> K2
        3  crack  partly unknown  16.0 mm  14.0 mm  (none) -> K3
      """
  })
}

test "a tolerance that can't be used is a wrong command line" with scenarios {
  with_tool(() => {
    for value in ["0", "-1", "0.00099", "1000000.1", "1e999", "nan", "inf", "1,5", "2mm", ""] {
      ran = run_command("undamaged.json undamaged.json --tolerance {value}".trim())
      expect ran.exit_code == 2 and ran.stdout == "" and ran.stderr.contains("--tolerance")
    }
  })
}

test "the last tolerance counts, and is printed as a map's would be" with scenarios {
  with_tool(() => {
    finest = MapFile { ..portrait([]), tolerance_mm: 0.001 }
    for (typed, printed) in [("1.250", "1.25"), ("1e-3", "0.001"), ("1e6", "1000000")] {
      options = "--tolerance 0 --tolerance 7 --fit stretch --tolerance {typed}"
      expect run_on(options, finest, finest).stdout
        .contains("\nTolerance: {printed} mm on request, and ")
    }
  })
}

test "the warning and a looser fit's refusal go by a requested tolerance" with scenarios {
  with_tool(() => {
    // A margin of 200 mm would be far too wide for the maps' tolerance.
    coarse = run_on("--fit stretch --tolerance 50", portrait([]), portrait([]))
    expect coarse.stdout.contains("Margin: 200.000 mm") and not coarse.stdout.contains("Warning")

    // These marks huddle, though the margins would be narrow for a tolerance of 0.5 mm.
    huddled = MapFile { ..portrait([], "268,368 332,368 332,432 268,432"), tolerance_mm: none }
    expect run_on("--tolerance 0.1", huddled, huddled).stdout
      .contains("\nWarning: the margin is over 10 times the stated tolerance, so growth may be")
    expect run_on("--fit stretch --tolerance 0.01", huddled, huddled).stderr
      .contains("better spread")
  })
}

test "a requested tolerance doesn't excuse a map's invalid one" with scenarios {
  with_tool(() => {
    scenarios.write_file("zero.json", undamaged.replace("0.5", "0"))
    expect run_command("--tolerance 1 zero.json undamaged.json")
      == refusal(`zero.json: "tolerance_mm": must be from 0.001 to 1,000,000 mm`)
  })
}

// The marks are misdrawn, and one may be wrong, so that this reaches the refusals and the advice.
test "asking for a tolerance is like stating it, but the report says so" (seed: u32)
    with scenarios {
  var rng = random.new(seed)
  var before = with_eight_marks(edit rng, first_map(edit rng))
  var after = damaged(edit rng, before)
  taller = if rng.chance(0.3) { 1.02 } else { 1.0 }
  for edit mark in after.marks { mark.at = (mark.at.0 + rng.float(), mark.at.1 * taller) }
  if rng.chance(0.3) { after.marks[rng.below(8)].at.0 += 20.0 }
  options = "--fit {Fit.all[rng.below(3)].name}"
    + if rng.chance(0.3) { " --without M1" } else { "" }
  tolerance: Millimeters = 0.1 * F64(10_000).pow(rng.float().powi(2))
  (before.tolerance_mm, after.tolerance_mm) = (tolerance, none)

  with_tool(() => {
    stated = run_on(options, before, after)
    expect not stated.stdout.contains(" mm on request, ")
    expected = CommandResult {
      ..stated,
      stdout: stated.stdout.replace(" mm as stated, ", " mm on request, "),
    }

    expect expected.exit_code == 1 or expected.stdout.contains(" mm on request, ")

    on_maps: List<Millimeters?> = [tolerance, none, 0.001]
    for tolerance_mm in on_maps {
      first = MapFile { ..before, tolerance_mm }
      expect run_on("{options} --tolerance {tolerance}", first, after) == expected
    }

    coarser = MapFile { ..after, tolerance_mm: 1e6 }
    expect run_on("{options} --tolerance {tolerance}", before, coarser) == CommandResult {
      exit_code: 2,
      stderr: "loancheck: --tolerance can't be finer than the 1000000 mm that the maps state\n",
    }
  })
}

test "a tolerance that's finer than a map states is a wrong command line" with scenarios {
  with_tool(() => {
    before = MapFile { ..portrait(["c1: 100,100 140,100"]), tolerance_mm: 1.0 }
    after = MapFile { ..portrait(["K1: 100,100 140.9,100"]), tolerance_mm: each(none, 0.1, 0.5) }
    expect run_on("--tolerance 0.2", before, after) == CommandResult {
      exit_code: 2,
      stderr: "loancheck: --tolerance can't be finer than the 1 mm that the maps state\n",
    }
  })
}

test "a perspective whose margin would really be far wider than printed is refused" with scenarios {
  with_tool(() => {
    before = portrait(["c1: 460,700 500,700", "c2: 10,10 60,10"], eight_marks)
    after = portrait(["K1: 460,700 500,700"], eight_marks)
    expect run_on("--tolerance 30 --fit perspective", before, after) == refusal(
      "this fit can't allow for one wrong mark, so the maps need more marks, better spread"
    )
  })
}

test "a new crack that's beyond the margin of two old ones doesn't join them" with scenarios {
  with_tool(() => {
    before = portrait(["c1: 130,400 170,400", "c2: 430,400 470,400"], eight_marks)
    after =
      portrait(["K1: 130,400 170,400", "K2: 430,400 470,400", "K3: 300,370 300,430"], eight_marks)
    ran = run_on("--tolerance 20 --fit perspective", before, after)
    expect ran.exit_code == 0 and abridged(ran.stdout, "Tolerance:") == """
      Tolerance: 20 mm on request, and 20.000 mm allowing for the alignment.
      Margin: 110.006 mm, since the marks may be off too.
      Growth counts only what lies beyond that margin.
      SUMMARY
      Features: 2 on the first map, 3 on the second.
      Findings: 1 new, 2 unchanged.
      GROWTH BY REGION
      Region         Crack growth  Loss growth  Unknown cracks  Unknown losses
      center              60.0 mm            -               -               -
      Total               60.0 mm            -               -               -
      UNDER THE MICROSCOPE
          X      Y  Region  Kind      Size  Why                        Findings
      300.0  400.0  center  crack  60.0 mm  new: are its edges fresh?  3
      FINDINGS
      No.  Kind   Verdict     Growth  Unknown  First map -> second map
        1  crack  unchanged        -        -  c1 -> K1
        2  crack  unchanged        -        -  c2 -> K2
        3  crack  new        60.0 mm        -  (none) -> K3
      """
  })
}

test "damage up to a margin off the canvas is new, unless not_examined covers it" with scenarios {
  with_tool(() => {
    var before = portrait([])
    before.not_examined = [positions("-20,380 0,380 0,440 -20,440")]
    after = portrait(["K1: -3,100 -3,130", "K2: -3,400 -3,420", "K3: -6,700 -6,710"])
    expect run_on("", before, after).stdout.contains("Findings: 3 unknown.")
    ran = run_on("--tolerance 2", before, after)
    expect ran.exit_code == 0 and abridged(ran.stdout, "Tolerance:") == """
      Tolerance: 2 mm on request, and 2.000 mm allowing for the alignment.
      Margin: 4.828 mm, since the marks may be off too.
      Growth counts only what lies beyond that margin.
      SUMMARY
      Features: 0 on the first map, 3 on the second.
      Findings: 1 new, 2 unknown.
      GROWTH BY REGION
      Region         Crack growth  Loss growth  Unknown cracks  Unknown losses
      top left            30.0 mm            -               -               -
      middle left               -            -         20.0 mm               -
      bottom left               -            -         10.0 mm               -
      Total               30.0 mm            -         30.0 mm               -
      UNDER THE MICROSCOPE
         X      Y  Region       Kind      Size  Why                                 Findings
      -3.0  115.0  top left     crack  30.0 mm  new: are its edges fresh?           1
      -3.0  410.0  middle left  crack  20.0 mm  not examined before: old or fresh?  2
      -6.0  705.0  bottom left  crack  10.0 mm  not examined before: old or fresh?  3
      FINDINGS
      No.  Kind   Verdict   Growth  Unknown  First map -> second map
        1  crack  new      30.0 mm        -  (none) -> K1
        2  crack  unknown        -  20.0 mm  (none) -> K2
        3  crack  unknown        -  10.0 mm  (none) -> K3
      """
  })
}

test "a map that gives a crack and a loss the same id is refused" with scenarios {
  with_tool(() => {
    var after = portrait(["K1: 100,100 140,100", "m1: 300,300 310,300 310,310 300,310"])
    after.losses[0].id = "K1"
    expect run_on("", portrait([]), after) == refusal(`after.json: the id "K1" is used twice`)
  })
}

test "marks in a line are refused, since they'd fit a mirror image too" with scenarios {
  with_tool(() => {
    in_line = portrait([], "0,0 300,400 600,800")
    expect run_on("", in_line, in_line)
      == refusal("the shared marks are in a line, so a map can't be told from its mirror image")
  })
}
