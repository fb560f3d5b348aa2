// The command line, and all reading and writing of files.
import cli
import io
import system
import ./case { Copies, Sort }
import ./chase
import ./compose { Design, NoSymmetry, Request, UnevenSpan }
import ./drawing
import ./geometry { Extent }
import ./inventory
import ./panel { Panel, Symmetry }
import ./plan { Plan }
import ./setting

// Composes symmetrical panels from a case of printer's flowers. All lengths are in points.
data Arguments { command: Command }

type Command =
  | compose(case: cli.File, Options)  // write a proof, a setting diagram and a plan of each design
  | inspect(case: cli.File)  // list where each ornament's strokes reach its edges, and its pair

data Options {
  panel: Extent,        // the rectangle to fill
  title: Extent,        // the room to leave for the title
  title_top: Int?,      // how far down the title starts, if it isn't centered
  text: List<Text>,     // a line of the title, to show on the proofs
  symmetry: Symmetry?,  // left-right, top-bottom, four-way, half-turn, pinwheel or eight-way
  designs: Count = 4,   // how many designs to look for
  effort: Count = 50,   // how long to search, in thousands of rounds
  seed: Int = 1,        // another seed gives other designs
  keep: cli.File?,      // a plan to compose around
  only: Bool,           // add nothing to the plan but its images and spacers
  copies: Copies = 1,   // how many of the panel to set from the case and print together
  out: cli.File,        // the folder to write to
} where keep is not none or not only, "--only needs --keep"

type Count = u16 where it >= 1

Arguments is cli.Cli { command as "COMMAND" }

Options is cli.Cli {
  panel as "--panel WxH"
  title as "--title WxH"
  text as "--text LINE"
  symmetry as "--symmetry KIND"
  keep as "--keep PLAN"
  out as "--out FOLDER"
}

table Trouble | exit_code: u8 {
  no_design   | 1
  bad_input   | 2
  lost_output | 3
}

data Failure { trouble: Trouble, message: Text }

fn read_case(file: cli.File) -> List<Sort> {
  text = io.read_text(file.path()) catch e { fail Failure { trouble: :bad_input, message: "{e}" } }
  case.parse(text) catch e {
    fail Failure { trouble: :bad_input, message: "line {e.line}: {e.message}" }
  }
}

fn read_plan(file: cli.File, whole_case: [Sort], request: Request) -> Plan {
  contents = io.read(file.path()) catch e { fail Failure { trouble: :bad_input, message: "{e}" } }
  plan.parse(contents, whole_case, request.panel, request.copies) catch e {
    fail Failure { trouble: :bad_input, message: "plan line {e.line}: {e.message}" }
  }
}

fn print(text: Str) {
  io.with_stdout(add => add(text)) catch e {
    fail Failure { trouble: :lost_output, message: "{e}" }
  }
}

fn make_request(options: Options) -> Request {
  panel = Panel(options.panel, options.title, options.title_top) catch e {
    fail Failure { trouble: :bad_input, message: e.message }
  }

  var symmetries = Symmetry.all.filter(symmetry => panel.allows(symmetry))
  if options.symmetry is some(wanted) {
    if not panel.allows(wanted) {
      fail Failure {
        trouble: :bad_input,
        message: "the panel and its title area don't have {wanted} symmetry",
      }
    }

    symmetries = [wanted]
  }

  Request {
    panel,
    symmetries,
    designs: options.designs,
    rounds: 1000 * Int(options.effort),
    seed: options.seed,
    is_plan_only: options.only,
    copies: options.copies,
  }
}

fn metal_text(ornaments: Int, spacers: Int) -> Text {
  "{ornaments.with_noun("ornament", "ornaments")} and {spacers.with_noun("spacer", "spacers")}"
}

fn summary(design: Design) -> Text {
  score = design.score
  ornaments = design.forme.ornaments().size
  spacers = design.forme.pieces.size - ornaments
  metal = metal_text(ornaments, spacers)
  tips = score.joined_tips + score.loose_tips
  if tips == 0 { return "{metal}, with no stems to continue" }
  "{metal}, {score.vines.with_noun("vine", "vines")}, {score.joined_tips} of {tips} tips joined, continuity {score.quality / tips}%"
}

// The files that are saved for each design.
table Output | prefix: Str | extension: Str | noun: Str {
  print      | "proof"     | "svg"          | "a picture"
  diagram    | "setting"   | "svg"          | "a picture"
  plan       | "plan"      | "txt"          | "a new plan"
}

fn Output.file_name(self, design_number: Int) -> Text { "{@prefix}-{design_number}.{@extension}" }

fn refuse_to_replace(input: cli.File, noun: Str, folder: Path, design_count: Int) {
  for number in 1..=design_count {
    for output in Output.all {
      if io.is_same_file("{folder}/{output.file_name(number)}", input.path()) {
        fail Failure { trouble: :bad_input, message: "{output.noun} would replace {noun}" }
      }
    }
  }
}

// Returns a report of what it saved.
fn save_designs(designs: [Design], case_file: cli.File, options: Options) -> Text {
  folder = options.out.path()
  io.make_folders(folder)
  refuse_to_replace(case_file, "the case file", folder, designs.size)
  if options.keep is some(kept) {
    refuse_to_replace(kept, "the kept plan", folder, designs.size)
  }

  var report = ""
  for index, design in designs {
    caption = "Design {index + 1}: {design.symmetry}, score {design.score.total}"
    for output in Output.all {
      text = match output {
        :print => drawing.proof_svg(design.forme, caption, options.text)
        :diagram => setting.diagram_svg(design.forme, caption)
        :plan => plan.text_of(design.forme, design.symmetry)
      }

      io.save("{folder}/{output.file_name(index + 1)}", text)
    }

    names = Output.all.map(output => output.file_name(index + 1))
    report.add("{caption} ({names.join(", ")})\n  {summary(design)}\n")
    if options.copies > 1 {
      chase.Totals { ornaments, spacers } = chase.totals(design.forme)
      report.add("  {options.copies} copies take {metal_text(ornaments, spacers)}\n")
    }
  }

  report
}

// Her case may make one panel but not several, so a shortage mentions the copies.
fn sharing_note(copies: Copies) -> Text {
  if copies > 1 { " (the case is shared among {copies} copies)" } else { "" }
}

fn why_no_symmetry(failure: NoSymmetry) -> Text {
  faults = failure.obstacles.map(
    ((symmetry, fault)) => "for {symmetry}, line {fault.line} lacks {fault.lack.label}"
  )
  "no symmetry suits the plan: {faults.join("; ")}"
}

fn why_no_design(request: Request) -> Text {
  if not request.is_plan_only {
    "found no design: one needs ornaments that fit beside the title, the copies or "
      + "pairs that the symmetry calls for, and spacers that fill the rest exactly"
      + sharing_note(request.copies)
  } else if request.plan.ornaments.is_empty() {
    "the plan has no ornament"
  } else {
    "found no way to fill the rest of the plan's panel with the case's spacers"
      + sharing_note(request.copies)
  }
}

fn compose_panel(case_file: cli.File, options: Options) -> Text {
  var request = make_request(options)
  whole_case = read_case(case_file)
  if options.keep is some(file) { request.plan = read_plan(file, whole_case, request) }
  designs = compose.designs(whole_case, request) catch e {
    reason = match e {
      UnevenSpan { step, span } =>
        "the case's metal comes in steps of {step} points, so it can't fill a span of {span}"
      NoSymmetry(failure) => why_no_symmetry(failure)
    }

    fail Failure { trouble: :no_design, message: reason + sharing_note(request.copies) }
  }

  if designs.is_empty() {
    fail Failure { trouble: :no_design, message: why_no_design(request) }
  }

  save_designs(designs, case_file, options) catch io.Error(e) {
    fail Failure { trouble: :lost_output, message: "{e}" }
  }
}

fn run(command: Command) {
  match command {
    :compose(file, options) => print(compose_panel(file, options))
    :inspect(file) => print(inventory.report(read_case(file)))
  }
}

fn main() -> u8 {
  arguments = cli.read<Arguments>("fleurons") catch e { return cli.report(e) }
  run(arguments.command) catch e {
    return io.report(e.trouble.exit_code, "fleurons: {system.unquoted_line(e.message)}")
  }

  0
}
