// These tests run the real main on a simulated machine. They're grouped by subject.
import server/scenarios { CommandResult, read_file, run_command, write_file }

// ---- Cases, options and plans that several subjects use ----

const small_case = """
  ornament bend 12x12 quantity 4
    stem 1 M 6 12 V 6 H 12
  ornament rule 12x12 quantity 4
    stem 1 M 0 6 H 12
  spacer 12x12 quantity 3
  """

const handed_case = """
  ornament left 12x12 quantity 2
    stem 1 M 0 0 L 6 6 H 9
  ornament right 12x12 quantity 1
    mirror of left
  ornament odd 12x6 quantity 5
    dot 2 2 1
  spacer 6x6 quantity plenty
  """

fn corners(count: Int) -> Text {
  "ornament corner 12x12 quantity {count}\nstem 1 M 6 12 V 6 H 12\n"
}

fn bars(count: Int) -> Text { "ornament bar 12x12 quantity {count}\nstem 1 M 0 6 H 12\n" }
fn pearls(count: Int) -> Text { "ornament pearl 12x12 quantity {count}\ndot 6 6 3\n" }

// A sprig has no mirror image.
fn sprigs(count: Int) -> Text {
  "ornament sprig 12x12 quantity {count}\nstem 1 M 0 6 H 12\ndot 3 3 1\n"
}

const em_quads = "spacer 12x12 quantity plenty\n"

// It has just the corners and bars to go once around `oblong`.
const ring_case: Text = corners(4) + bars(6) + sprigs(2) + em_quads

// The same ornaments, with this many of each.
fn ring_case_with(count: Int, spacers: Str = em_quads) -> Text {
  corners(count) + bars(count) + sprigs(count) + spacers
}

// The title leaves a ring of ten squares.
const oblong = "--panel 48x36 --title 24x12"

// A short search for one design, in a panel of three blocks by three.
const quick_square = "--panel 36x36 --effort 1 --designs 1"

const one_four_way = "--symmetry four-way --designs 1"

const corner_and_sprig = "set corner at 36 0 turn 90\nset sprig at 24 0\n"

const quarter_ring = "set corner at 0 0\nset bar at 12 0\nset bar at 0 12 turn 90\n"

// What `quarter_ring` gives, once it's completed.
const ring_report = """
  Design 1: four-way, score 11000 (proof-1.svg, setting-1.svg, plan-1.txt)
    10 ornaments and 0 spacers, 1 vine, 20 of 20 tips joined, continuity 100%

  """

// ---- Running the program ----

fn with_tool(scene: fn()) { scenarios.run(main, autostart: false, scene) }

fn run_inspect(case_text: Str) -> CommandResult {
  write_file("case", case_text)
  run_command("inspect case")
}

// `keep` is the text of a plan, and `out` is the folder to save in.
fn run_compose(case_text: Str, options: Str, keep: Str? = none, out: Str = "o") -> CommandResult {
  write_file("case", case_text)
  command = "compose case {options} --out {out}"
  plan_text = keep else return run_command(command)
  write_file("mine", plan_text)
  run_command("{command} --keep mine")
}

fn success(lines: [Str]) -> CommandResult {
  CommandResult { exit_code: 0, stdout: lines.join("\n") + "\n" }
}

fn refusal(exit_code: u8, message: Str) -> CommandResult {
  CommandResult { exit_code, stderr: "fleurons: {message}\n" }
}

// ---- Inspecting a case ----

test "inspect lists tips and pairs" with scenarios {
  with_tool(() => {
    expect run_inspect(small_case).stdout.lines() == [
      "bend 12x12: 4, its own mirror image",
      "  reaches right at 6, bottom at 6",
      "rule 12x12: 4, its own mirror image",
      "  reaches left at 6, right at 6",
      "spacer 12x12: 3",
    ]
    expect run_inspect(handed_case).stdout.lines() == [
      "left 12x12: 2, pairs with right",
      "  reaches top left corner",
      "right 12x12: 1, pairs with left",
      "  reaches top right corner",
      "odd 12x6: 5, no mirror image",
      "  reaches no edge",
      "spacer 6x6: plenty",
    ]
  })
}

test "inspect pairs an ornament only with one that she has a block of" with scenarios {
  with_tool(() => {
    case_text = """
      ornament hook 24x12 quantity 3
        stem 1 M 0 0 L 6 6 H 24
      ornament crook 24x12 quantity 1
        mirror of hook
      spacer 6x12 quantity 7
      ornament sprig 12x12 quantity 4
        stem 2 M 4.5 10.5 V 3 H 9
      ornament lost 12x12 quantity 0
        mirror of sprig
      ornament pearl 12x12 quantity 2
        dot 6 6 3
      """
    expect run_inspect(case_text).stdout.lines() == [
      "hook 24x12: 3, pairs with crook",
      "  reaches top left corner, right at 6",
      "crook 24x12: 1, pairs with hook",
      "  reaches top right corner, left at 6",
      "spacer 12x6: 7",
      "sprig 12x12: 4, no mirror image",
      "  reaches bottom at 4.5",
      "lost 12x12: 0, pairs with sprig",
      "  reaches bottom at 7.5",
      "pearl 12x12: 2, its own mirror image",
      "  reaches no edge",
    ]
  })
}

test "a case that can't be read is refused" with scenarios {
  with_tool(() => {
    expect run_command("inspect x") == refusal(2, "\"x\": no such file or folder")
    expect run_inspect("\nornament a 6x6 quantity 1") == refusal(2, "line 2: a has no strokes")
  })
}

test "a case's lines are counted past a byte order mark, comments and CR LF" with scenarios {
  with_tool(() => {
    case_text = "\u{feff}# My case.\r\nornament pearl 12x12 quantity 4\r\n  dot 6 6 3# round\r\n"
      + "\r\nspacer 12x0 quantity 4\r\n"
    expect run_inspect(case_text)
      == refusal(2, "line 5: expected a size such as 24x12, in whole points from 1 to 10000")
  })
}

// ---- Traced strokes ----

const traced_leaf = "leaf m 0 9 l 6.667 -2 6.667 0 6.667 2 v 2 l -6.667 2 -6.667 0 -6.667 -2 z"

const traced_stem = "stem 1 M 0 10 C 0 10.001 20 10.001 20 10"

test "inspect finds the tips of traced strokes" with scenarios {
  with_tool(() => {
    case_text = """
      ornament past 20x20 quantity 2
        {traced_leaf}
      ornament short 20x20 quantity 2
        leaf M 0 8 H 19.998 V 12 H 0 Z
      ornament clear 20x20 quantity 2
        leaf M 0 7 H 19.9 V 13 H 0 Z
      ornament twice 12x12 quantity 2
        leaf M 0 4 L 0 8 L 8 6 Z
        leaf M 0 4 L 0 8 L 8 6 Z
      ornament bar 20x20 quantity 2
        {traced_stem}
      spacer 20x20 quantity plenty
      """
    expect run_inspect(case_text).stdout.lines() == [
      "past 20x20: 2, its own mirror image",
      "  reaches left at 10, right at 10",
      "short 20x20: 2, its own mirror image",
      "  reaches left at 10, right at 10",
      "clear 20x20: 2, its own mirror image",
      "  reaches left at 10",
      "twice 12x12: 2, its own mirror image",
      "  reaches left at 6",
      "bar 20x20: 2, its own mirror image",
      "  reaches left at 10, right at 10",
      "spacer 20x20: plenty",
    ]
  })
}

fn ribbon_case(strokes: Str) -> Text {
  "ornament ribbon 20x20 quantity 8\n{strokes}\nspacer 20x20 quantity plenty"
}

// These set a row of four ribbons along the head, and its image along the foot.
const ribbon_row: Text = [0, 20, 40, 60].map(left => "set ribbon at {left} 0\n").join("")
const head_and_foot = "--panel 80x60 --title 40x20 --only --symmetry top-bottom"

const unbroken_rows = [
  "Design 1: top-bottom, score 5171 (proof-1.svg, setting-1.svg, plan-1.txt)",
  "  8 ornaments and 2 spacers, 2 vines, 12 of 16 tips joined, continuity 75%",
]

test "a leaf that's traced a thousandth of a point past its edge joins the next" with scenarios {
  with_tool(() => {
    outcome = run_compose(ribbon_case(traced_leaf), head_and_foot, keep: ribbon_row)
    expect outcome == success(unbroken_rows)
  })
}

test "a level stem joins the next, though its control points are a hair from its ends"
    with scenarios {
  with_tool(() => {
    outcome = run_compose(ribbon_case(traced_stem), head_and_foot, keep: ribbon_row)
    expect outcome == success(unbroken_rows)
  })
}

// ---- Composing and saving ----

test "compose saves a proof, a setting diagram and a plan, and reports on them" with scenarios {
  with_tool(() => {
    options = "{quick_square} --title 12x12 --text Odes --text 1927"
    expect run_compose(small_case, options, out: "a/b").stdout.lines() == [
      "Design 1: eight-way, score 13400 (proof-1.svg, setting-1.svg, plan-1.txt)",
      "  8 ornaments and 0 spacers, 1 vine, 16 of 16 tips joined, continuity 100%",
    ]

    printed = read_file("a/b/proof-1.svg") else panic("no proof")
    expect printed.count("<svg x=") == 8
      and printed.contains(">Odes<")
      and printed.contains(">1927<")
    expect read_file("a/b/setting-1.svg")?.contains(">bend: 4 of 4<") == true
    expect read_file("a/b/plan-1.txt") == """
      # --panel 36x36 --title 12x12 --symmetry eight-way
      set bend at 0 0
      set rule at 12 0
      set bend at 24 0 turn 90
      set rule at 0 12 turn 90
      set rule at 24 12 turn 90
      set bend at 0 24 turn 270
      set rule at 12 24
      set bend at 24 24 turn 180

      """
  })
}

test "compose refuses a panel that can't be made as asked" with scenarios {
  with_tool(() => {
    expect run_compose(small_case, "{quick_square} --title 48x12")
      == refusal(2, "the title doesn't fit inside the panel")
    options = "{quick_square} --title 12x12 --title-top 0 --symmetry half-turn"
    expect run_compose(small_case, options)
      == refusal(2, "the panel and its title area don't have half-turn symmetry")
    expect run_compose(small_case, "{quick_square} --title 12").exit_code == 2
    expect run_compose(small_case, "{quick_square} --title 12x12 --symmetry round").exit_code == 2
  })
}

test "compose saves nothing if it finds no design" with scenarios {
  with_tool(() => {
    outcome = run_compose(small_case, "{quick_square} --title 36x36")
    expect outcome.exit_code == 1 and outcome.stderr.starts_with("fleurons: found no design")
    expect run_compose(small_case, "{quick_square} --title 10x12")
      == refusal(1, "the case's metal comes in steps of 12 points, so it can't fill a span of 13")
    expect read_file("o/proof-1.svg") is none
  })
}

test "compose reports a folder that it can't make, and never overwrites the case" with scenarios {
  with_tool(() => {
    write_file("taken", "A file.")
    expect run_compose(small_case, "{quick_square} --title 12x12", out: "taken").exit_code == 3
    write_file("proof-1.svg", small_case)
    expect run_command("compose proof-1.svg {quick_square} --title 12x12 --out .")
      == refusal(2, "a picture would replace the case file")
    expect read_file("proof-1.svg") == small_case
  })
}

test "compose names the file that's in the way of its folder" with scenarios {
  with_tool(() => {
    write_file("taken", "A file, and not a folder.\n")
    outcome =
      run_compose(pearls(4) + em_quads, "{oblong} --only", keep: "set pearl at 0 0\n", out: "taken")
    expect outcome.exit_code == 3 and outcome.stdout == "" and outcome.stderr.contains("taken")
  })
}

test "compose replaces the pictures that it names, and no other file" with scenarios {
  with_tool(() => {
    for name in ["proof-1.svg", "setting-1.svg", "proof-2.svg", "notes"] { write_file(name, "old") }
    options = "{quick_square} --title 12x12 --symmetry pinwheel"
    expect run_compose(small_case, options, out: ".").stdout.starts_with("Design 1: pinwheel")
    for name in ["proof-1.svg", "setting-1.svg"] {
      expect read_file(name)?.starts_with("<svg") == true
    }

    for name in ["proof-2.svg", "notes"] { expect read_file(name) == "old" }
  })
}

test "compose saves nothing if any of its files would replace the case" with scenarios {
  with_tool(() => {
    (name, noun): (Text, Text) = each(("plan-1.txt", "a new plan"), ("setting-2.svg", "a picture"))
    write_file(name, handed_case)
    expect run_command(
      "compose {name} --panel 60x60 --title 12x12 --effort 1 --designs 2 --symmetry half-turn --out ."
    ) == refusal(2, "{noun} would replace the case file")
    expect read_file(name) == handed_case and read_file("proof-1.svg") is none
  })
}

test "compose never replaces the plan that it's reading, but may save beside it" with scenarios {
  with_tool(() => {
    for name in ["plan-1.txt", "plan-2.txt"] { write_file(name, corner_and_sprig) }
    expect run_compose(ring_case, "{oblong} --keep plan-1.txt --designs 1 --effort 1", out: ".")
      == refusal(2, "a new plan would replace the kept plan")
    expect read_file("plan-1.txt") == corner_and_sprig and read_file("proof-1.svg") is none
    options = "{oblong} --keep plan-2.txt --designs 1 --effort 1"
    expect run_compose(ring_case, options, out: ".").exit_code == 0
    expect read_file("plan-2.txt") == corner_and_sprig
  })
}

// ---- The score ----

test "each turn that prints differently counts once in the average ornament" with scenarios {
  with_tool(() => {
    case_text = """
      ornament berry 12x12 quantity 4
        dot 2 1 1
      ornament boss 24x24 quantity 1
        dot 12 12 8
      spacer 12x12 quantity plenty
      """
    options = "--panel 60x60 --title 12x12 --only"
    expect run_compose(case_text, options, keep: "set berry at 12 0\n").stdout.lines() == [
      "Design 1: pinwheel, score 2850 (proof-1.svg, setting-1.svg, plan-1.txt)",
      "  4 ornaments and 20 spacers, with no stems to continue",
      "Design 2: half-turn, score 425 (proof-2.svg, setting-2.svg, plan-2.txt)",
      "  2 ornaments and 22 spacers, with no stems to continue",
    ]
  })
}

test "a lopsided design can score below zero, though all its tips are joined" with scenarios {
  with_tool(() => {
    case_text = """
      ornament left 12x12 quantity 1
        stem 1 M 12 6 H 4 V 3
      ornament right 12x12 quantity 1
        mirror of left
      spacer 12x12 quantity plenty
      """
    options = "{oblong} --title-top 0 --only"
    expect run_compose(case_text, options, keep: "set left at 12 24\n").stdout.lines() == [
      "Design 1: left-right, score -7172 (proof-1.svg, setting-1.svg, plan-1.txt)",
      "  2 ornaments and 8 spacers, 1 vine, 2 of 2 tips joined, continuity 100%",
    ]
  })
}

test "stems of different weights join, but with less continuity" with scenarios {
  with_tool(() => {
    case_text = corners(4) + """
      ornament bar 12x12 quantity 2
        stem 2 M 0 6 H 12
      ornament post 12x12 quantity 2
        stem 2 M 6 0 V 12
      """
    options = "--panel 36x36 --title 12x12 --designs 1 --only"
    outcome = run_compose(case_text, options, keep: "set corner at 0 0\nset bar at 12 0\n")
    expect outcome.stdout.lines() == [
      "Design 1: eight-way, score 12600 (proof-1.svg, setting-1.svg, plan-1.txt)",
      "  8 ornaments and 0 spacers, 1 vine, 16 of 16 tips joined, continuity 50%",
    ]
  })
}

// ---- Keeping a plan ----

test "compose works around a plan's ornaments and blanks" with scenarios {
  with_tool(() => {
    outcome = run_compose(
      ring_case,
      "{oblong} {one_four_way} --effort 5",
      keep: "set corner at 0 0\nblank 12x12 at 0 12\n",
    )
    expect outcome.stdout.lines() == [
      "Design 1: four-way, score 7171 (proof-1.svg, setting-1.svg, plan-1.txt)",
      "  8 ornaments and 2 spacers, 2 vines, 12 of 16 tips joined, continuity 75%",
    ]
    expect read_file("o/plan-1.txt")?.contains("way\nblank 12x12 at 0 12\nset corner at 0 0\n")
      == true
  })
}

test "if no symmetry suits a plan, each is given a line at fault and what it lacks" with scenarios {
  with_tool(() => {
    expect run_compose(ring_case, "{oblong} --symmetry left-right", keep: corner_and_sprig)
      == refusal(1, "no symmetry suits the plan: for left-right, line 2 lacks a pair")
    mine = "set bar at 12 0\nset sprig at 24 0\nset sprig at 0 0"
    expect run_compose(ring_case, oblong, keep: mine) == refusal(
      1,
      "no symmetry suits the plan: for four-way, line 1 lacks room for an image; "
        + "for half-turn, line 2 lacks stock for an image; "
        + "for left-right, line 1 lacks room for an image; for top-bottom, line 2 lacks a pair",
    )
    expect read_file("o/proof-1.svg") is none
  })
}

test "a plan with a mistake is refused, and nothing is saved" with scenarios {
  with_tool(() => {
    three = "set sprig at 0 0\nset sprig at 12 0\nset sprig at 24 0 turn 180"
    expect run_compose(ring_case, oblong, keep: "# I own two.\n{three}\nset rose at 36 0\n")
      == refusal(2, "plan line 4: that's more of sprig than the 2 in the case")
    overlap = "set bar at 12 0\nblank 48x12 at 0 12\nblank 12x12 at 23 0\n"
    expect run_compose(ring_case, oblong, keep: overlap)
      == refusal(2, "plan line 3: the blank overlaps the ornament on line 1")
    expect run_compose(ring_case, "{oblong} --keep x")
      == refusal(2, "\"x\": no such file or folder")
    expect read_file("o/proof-1.svg") is none
  })
}

test "a plan's lines are counted past a byte order mark, comments and CR LF" with scenarios {
  with_tool(() => {
    expect run_compose(
      pearls(5) + em_quads,
      "{oblong} --copies 3 --only",
      keep: "\u{feff}# Each copy gets one.\r\nset pearl at 0 0\r\n"
        + "\r\nset pearl at 36 0# one too many\r\n",
    ) == refusal(2, "plan line 4: for 3 copies, that's more of pearl than the 5 in the case")
  })
}

test "--only completes a quarter of a plan, and its saved plan gives the same design"
    with scenarios {
  with_tool(() => {
    report = CommandResult { exit_code: 0, stdout: ring_report }
    quarter = "# One quarter.\nset corner at 0 0\n\nset bar at 12 0\nset bar at 0 12 turn 90  # on the axis\n"
    expect run_compose(ring_case, "{oblong} --only --symmetry four-way", keep: quarter) == report
    expect run_compose(ring_case, "{oblong} --keep o/plan-1.txt --only", out: "second") == report
    expect read_file("second/plan-1.txt") == read_file("o/plan-1.txt")
    expect run_compose(ring_case, "{oblong} --keep o/plan-1.txt --only")
      == refusal(2, "a new plan would replace the kept plan")
  })
}

test "--only passes over the symmetries that a plan can't have" with scenarios {
  with_tool(() => {
    expect run_compose(ring_case, "{oblong} --only", keep: corner_and_sprig).stdout.lines() == [
      "Design 1: half-turn, score 1685 (proof-1.svg, setting-1.svg, plan-1.txt)",
      "  4 ornaments and 6 spacers, 2 vines, 4 of 8 tips joined, continuity 50%",
    ]
  })
}

test "--only needs a plan that has an ornament and can be spaced" with scenarios {
  with_tool(() => {
    outcome = run_compose(ring_case, "{oblong} --only")
    expect outcome.exit_code == 2 and outcome.stderr.contains("--only needs --keep")
    expect run_compose(ring_case, "{oblong} --only", keep: each("", "blank 6x6 at 0 0"))
      == refusal(1, "the plan has no ornament")
    expect run_compose(ring_case, "{oblong} --only", keep: "set bar at 1 0")
      == refusal(1, "found no way to fill the rest of the plan's panel with the case's spacers")
    expect read_file("o/proof-1.svg") is none
  })
}

// ---- The room that blanks leave ----

test "compose uses the bands that blanks leave, 6 points in from the head and the foot"
    with scenarios {
  with_tool(() => {
    outcome = run_compose(
      pearls(4) + "spacer 6x6 quantity plenty",
      "--panel 192x264 --title 96x120 {one_four_way} --effort 5",
      keep: "blank 192x6 at 0 0\nblank 192x228 at 0 18\nblank 192x6 at 0 258\n",
    )
    expect outcome == success([
      "Design 1: four-way, score 2557 (proof-1.svg, setting-1.svg, plan-1.txt)",
      "  4 ornaments and 1,072 spacers, with no stems to continue",
    ])
  })
}

test "compose closes a border in the lane that blanks leave" with scenarios {
  set_time_limit(120s)
  with_tool(() => {
    outcome = run_compose(
      corners(4) + bars(200) + "spacer 3x3 quantity plenty",
      "--panel 138x186 --title 102x150 {one_four_way}",
      keep: "blank 138x3 at 0 0\nblank 3x186 at 0 0\nblank 108x156 at 15 15\n",
    )
    expect outcome == success([
      "Design 1: four-way, score 16400 (proof-1.svg, setting-1.svg, plan-1.txt)",
      "  48 ornaments and 384 spacers, 1 vine, 96 of 96 tips joined, continuity 100%",
    ])
  })
}

// ---- Spare spacers ----

const spare_square = "spacer 12x6 quantity plenty\nspacer 18x18 quantity 1"

test "--only can leave a spare 18-point spacer unused" with scenarios {
  with_tool(() => {
    outcome = run_compose(
      corners(4) + bars(200) + spare_square,
      "--panel 192x264 --title 108x144 {one_four_way} --only",
      keep: "set corner at 0 0\n",
    )
    expect outcome == success([
      "Design 1: four-way, score -485 (proof-1.svg, setting-1.svg, plan-1.txt)",
      "  4 ornaments and 480 spacers, 4 vines, 0 of 8 tips joined, continuity 0%",
    ])
  })
}

test "the search can leave a spare 18-point spacer unused" with scenarios {
  with_tool(() => {
    options = "--panel 192x264 --title 108x144 {one_four_way} --effort 5"
    expect run_compose(pearls(4) + spare_square, options).stdout.lines() == [
      "Design 1: four-way, score 2715 (proof-1.svg, setting-1.svg, plan-1.txt)",
      "  4 ornaments and 480 spacers, with no stems to continue",
    ]
  })
}

// ---- Copies ----

test "--copies counts the metal for all of them, and saves one panel" with scenarios {
  with_tool(() => {
    ample = ring_case_with(40)
    report = CommandResult {
      exit_code: 0,
      stdout: "{ring_report}  2 copies take 20 ornaments and 0 spacers\n",
    }

    options = "{oblong} --only --symmetry four-way"
    expect run_compose(ample, "{options} --copies 2", keep: quarter_ring) == report
    diagram = read_file("o/setting-1.svg") else panic("no diagram")
    expect diagram.contains(">corner: 8 of 40<") and diagram.contains(">Set 2 copies.<")
    expect read_file("o/plan-1.txt")?.contains("four-way --copies 2\nset") == true

    again = "{options} --keep o/plan-1.txt"
    expect run_compose(ample, "{again} --copies 2", out: "two") == report
    expect run_compose(ample, "{again} --copies 1", out: "one").stdout == ring_report
    expect run_compose(ample, again, out: "plain").stdout == ring_report
    expect read_file("two/proof-1.svg") == read_file("one/proof-1.svg")
    for name in Output.all.map(output => output.file_name(1)) {
      expect read_file("one/{name}") == read_file("plain/{name}")
    }
  })
}

test "--copies works with a search" with scenarios {
  with_tool(() => {
    expect run_compose(ring_case_with(40), "{oblong} {one_four_way} --effort 5 --copies 4").stdout
      == "{ring_report}  4 copies take 40 ornaments and 0 spacers\n"
  })
}

test "the copies' totals count spacers, and have commas in the thousands" with scenarios {
  with_tool(() => {
    three = run_compose(ring_case_with(40), "{oblong} --only --copies 3", keep: corner_and_sprig)
    expect three.stdout.lines() == [
      "Design 1: half-turn, score 1685 (proof-1.svg, setting-1.svg, plan-1.txt)",
      "  4 ornaments and 6 spacers, 2 vines, 4 of 8 tips joined, continuity 50%",
      "  3 copies take 12 ornaments and 18 spacers",
    ]

    options = "--panel 72x48 --title 24x24 --only --symmetry four-way --copies 64"
    most = run_compose(ring_case_with(640), options, keep: "set corner at 0 0\n")
    expect most.stdout.lines() == [
      "Design 1: four-way, score 400 (proof-1.svg, setting-1.svg, plan-1.txt)",
      "  4 ornaments and 16 spacers, 4 vines, 0 of 8 tips joined, continuity 0%",
      "  64 copies take 256 ornaments and 1,024 spacers",
    ]
  })
}

test "--copies is a whole number from 1 to 64" with scenarios {
  with_tool(() => {
    copies = each("0", "65", "-1", "1.5", "two")
    outcome = run_compose(ring_case_with(1000), "{oblong} --copies {copies}")
    expect outcome.exit_code == 2 and outcome.stdout == ""
    expect outcome.stderr.lines()[0].contains("--copies")
    expect read_file("o/proof-1.svg") is none
  })
}

test "a plan is refused if her case can't supply its lines or their images for every copy"
    with scenarios {
  with_tool(() => {
    (short, enough) = (ring_case_with(11), ring_case_with(12))
    two = "{oblong} --symmetry four-way --copies 2"
    expect run_compose(short, "{oblong} --copies 6", keep: quarter_ring)
      == refusal(2, "plan line 3: for 6 copies, that's more of bar than the 11 in the case")
    expect run_compose(short, "{two} {each("", "--only")}", keep: quarter_ring) == refusal(
      1,
      "no symmetry suits the plan: for four-way, line 3 lacks stock for an image "
        + "(the case is shared among 2 copies)",
    )
    expect read_file("o/proof-1.svg") is none

    expect run_compose(enough, "{two} --only", keep: quarter_ring).exit_code == 0
    expect read_file("o/setting-1.svg")?.contains(">bar: 12 of 12<") == true
  })
}

test "the copies share her spacers too" with scenarios {
  with_tool(() => {
    options = "{oblong} --only --symmetry four-way --copies 2"
    note = "(the case is shared among 2 copies)"
    short = ring_case_with(8, "spacer 12x12 quantity 11\nspacer 6x6 quantity 1")
    expect run_compose(short, options, keep: "set corner at 0 0") == refusal(
      1,
      "found no way to fill the rest of the plan's panel with the case's spacers {note}",
    )
    expect run_compose(short, "{quick_square} --title 24x24 --copies 2") == refusal(
      1,
      "the case's metal comes in steps of 12 points, so it can't fill a span of 6 {note}",
    )

    enough = ring_case_with(8, "spacer 12x12 quantity 12")
    expect run_compose(enough, options, keep: "set corner at 0 0").exit_code == 0
    expect read_file("o/setting-1.svg")?.contains(">spacer 12x12: 12 of 12<") == true
  })
}

test "two copies can't be spaced if she's one spacer short" with scenarios {
  with_tool(() => {
    expect run_compose(
      pearls(8) + "spacer 12x12 quantity 11",
      "{oblong} --symmetry four-way --copies 2 --only",
      keep: "set pearl at 0 0\n",
    )
      == refusal(
        1,
        "found no way to fill the rest of the plan's panel with the case's spacers "
          + "(the case is shared among 2 copies)",
      )
  })
}

test "there's no design if no ornament is enough for the copies" with scenarios {
  with_tool(() => {
    outcome = run_compose(ring_case, "{oblong} --copies 7")
    expect outcome.exit_code == 1 and outcome.stderr.starts_with("fleurons: found no design")
    expect outcome.stderr.ends_with(" (the case is shared among 7 copies)\n")
  })
}

test "a panel's score is a single copy's, though the copies can't share the one large block"
    with scenarios {
  with_tool(() => {
    case_text = pearls(8) + "ornament boss 24x24 quantity 1\ndot 12 12 8\n" + em_quads
    options = "{oblong} --only --symmetry four-way --copies 2"
    expect run_compose(case_text, options, keep: "set pearl at 0 0\n").stdout.lines() == [
      "Design 1: four-way, score 3874 (proof-1.svg, setting-1.svg, plan-1.txt)",
      "  4 ornaments and 6 spacers, with no stems to continue",
      "  2 copies take 8 ornaments and 12 spacers",
    ]
  })
}
