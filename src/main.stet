// leafspring LEAVES --load KG --height MM [options]
//
// Exits with 0 if it offers a pair or the car's own pass, 1 if it found none or they fail, 2 for
// bad input and 3 if output was lost.
import cli
import io
import system
import ./bad_input
import ./car { Car }
import ./first_cuts
import ./leaves { Leaf, Side }
import ./offer
import ./present
import ./refusal
import ./report
import ./search
import ./top_leaves { longest_span }
import ./verdict { Verdict }

const usual_overload = 1.5
const steps_per_effort = 10_000

type Effort = Int where 1 <= it <= 1000, "must be from 1 to 1000"

// Builds a matched pair of leaf springs from salvaged leaves.
data Options {
  file: cli.FileOrDash,  // a CSV file with the columns name, length, thickness and arch, in mm
  load: car.Kilograms,  // what the axle's two springs carry when the car is parked
  height: car.Height,  // the arch that each spring should have under that load
  full_load: car.Kilograms?,  // the most that they ever carry (default: 1.5 times the load)
  span: leaves.Length?,  // the top leaf's curved length (default: the longest kept, or possible)
  tolerance: car.Tolerance = 5.0,  // how far a side may be from the height, or from the other side
  stress_limit: car.Stress = 900.0,  // the most that the steel may be stressed
  bounce: car.Hertz = 1.4,  // the bounce frequency to aim for
  width: leaves.Width = 50.0,  // the width of a leaf that doesn't give its own
  clamp: car.ClampLength = 100,  // the length that the U-bolts hold rigid
  max_leaves: car.LeafCount = 10,  // the most leaves on one side
  effort: Effort = 20,  // how long to search
  keep: List<car.Keep>,  // the car's springs that stay, with all their leaves whole
  add: car.AddedCount?,  // the most leaves that each kept spring may gain (default: 0)
  check: Bool,  // judge the car's two springs as they are
  measured_left: car.Height?,  // the left spring's arch on the parked car now
  measured_right: car.Height?,  // the right spring's arch on the parked car now
  allowance: first_cuts.Allowance?,  // also give first cuts that are up to this much longer
}
  where keep.size <= 1, "can only be given once. For both springs, use --keep both",
    load <= (full_load else load), "--full-load is less than --load",
    not check or allowance is none, "--allowance can't be used with --check",
    add is none or not keep.is_empty(), "--add needs --keep",
    not check or keep.is_empty(), "--check can't be used with --keep",
    measured_left is none or check or keep.any(kept => kept.has(:left)),
    "the left spring is measured, but neither kept nor checked",
    measured_right is none or check or keep.any(kept => kept.has(:right)),
    "the right spring is measured, but neither kept nor checked"

Options is cli.Cli {
  file as "LEAVES",
  load as "--load KG",
  height as "--height MM",
  full_load as "--full-load KG",
  span as "--span MM",
  tolerance as "--tolerance MM",
  stress_limit as "--stress-limit MPA",
  bounce as "--bounce HZ",
  width as "--width MM",
  clamp as "--clamp MM",
  keep as "--keep SIDE",
  add as "--add N",
  measured_left as "--measured-left MM",
  measured_right as "--measured-right MM",
  allowance as "--allowance MM"
}

// To check the springs is to ask whether both could be kept as they are.
fn Options.kept(self) -> car.Keep? {
  if @check { :both } else { @keep.last() }
}

// Nothing reaches standard output but a sheet, its first cuts or a judgment from `run`, or the
// help.
claim never uses Stdout except [run, print_help, cli.read, cli.report]

// Each case holds the message for the user.
type Failure = no_pair(Text) | bad_input(Text) | write_failed(Text)

fn read_pile(options: Options) -> List<Leaf> {
  bytes = io.reader_or_stdin(options.file.path()).read_all() catch e {
    fail Failure.bad_input("{e}")
  }

  text = bytes.utf8() else fail Failure.bad_input("the list of leaves has to be saved as UTF-8")
  leaves.parse(text, options.width) catch e { fail Failure.bad_input("line {e.line}: {e.problem}") }
}

fn describe_car(options: Options, pile: [Leaf]) -> Car {
  claim if succeeds { is_as_asked(result, options) }

  span = options.span else usual_span(pile, options.kept())
  asked = Car {
    load: options.load,
    full_load: options.full_load else (usual_overload * options.load),
    height: options.height,
    tolerance: options.tolerance,
    stress_limit: options.stress_limit,
    bounce: options.bounce,
    span,
    clamp_length: options.clamp,
    max_leaves: options.max_leaves,
    keep: options.kept(),
    most_added: options.add else 0,
    measured_left: options.measured_left,
    measured_right: options.measured_right,
  }

  for side in Side.all {
    if asked.is_kept(side) { check_present_spring(asked, pile, side) }
  }

  if span <= options.clamp {
    fail Failure.bad_input("the {span} mm span has to be longer than the {options.clamp} mm clamp")
  }

  asked
}

fn usual_span(pile: [Leaf], keep: car.Keep?) -> leaves.Length {
  if keep is some(kept) {
    first: Side = if kept.has(:left) { :left } else { :right }
    present.span(pile, kept) else fail Failure.bad_input(bad_input.no_leaves(first))
  } else {
    longest_span(pile) else fail Failure.no_pair(refusal.no_span(pile))
  }
}

fn check_present_spring(asked: Car, pile: [Leaf], side: Side) {
  if present.misfit(asked, pile, side) is some(reason) {
    fail Failure.bad_input(bad_input.misfit(asked, pile, side, reason))
  }

  correction = present.correction(asked, pile, side) else return
  if correction.amount().abs() > present.most_correction {
    fail Failure.bad_input(bad_input.doubtful_measurement(side, correction))
  }
}

spec fn is_as_asked(asked: Car, options: Options) -> Bool {
  asked.load == options.load
    and asked.full_load == (options.full_load else (1.5 * options.load))
    and asked.height == options.height
    and asked.tolerance == options.tolerance
    and asked.stress_limit == options.stress_limit
    and asked.bounce == options.bounce
    and asked.span == (options.span else asked.span)
    and asked.clamp_length == options.clamp
    and asked.max_leaves == options.max_leaves
    and (if options.check { asked.keep == :both } else { asked.keep == options.keep.last() })
    and asked.most_added == (options.add else 0)
    and asked.measured_left == options.measured_left
    and asked.measured_right == options.measured_right
}

// Returns the exit code.
fn run(options: Options) -> u8 {
  // A sheet is only made for a pair that's sound for the list that was read and the car described.
  claim before report.sheet(asked, pile, pair) {
    offer.is_sound(asked, pile, pair)
      and is_as_asked(asked, options)
      and last read_pile(_) returned listed
      and identical(listed, pile)
  }

  // No sheet cuts a spring that any --keep names.
  claim before report.sheet(_, pile, pair) {
    every kept in options.keep {
      (not kept.has(:left) or offer.has_whole_spring(pile, :left, pair.left.cuts))
        and (not kept.has(:right) or offer.has_whole_spring(pile, :right, pair.right.cuts))
    }
  }

  claim before search.best_pair(_, _, steps) { steps == options.effort * steps_per_effort }

  // That sheet is all that's printed, unless first cuts are asked for.
  claim if succeeds and not options.check and options.allowance is none {
    result == 0 and any report.sheet(_, _, _) returned sheet { io.printed() == sheet.bytes }
  }

  // Then they follow it, and aren't begun until it has been printed.
  claim if succeeds and options.allowance is not none {
    result == 0 and any report.sheet(_, _, _) returned sheet {
      any report.first_cut_list(_, _, _, _) returned list {
        io.printed() == sheet.bytes + list.bytes
      }
    }
  }

  claim before first_cuts.spring(_, _, _, _, _) {
    any report.sheet(_, _, _) returned sheet { print(sheet) returned _ }
  }

  // They're safe on that sheet's car, and can be trimmed to its springs.
  claim before report.first_cut_list(pile, pair, left, right) {
    options.allowance is some(allowance) and any report.sheet(asked, listed, offered) returned _ {
      identical(listed, pile)
        and identical(offered, pair)
        and first_cuts.is_fit_to_try(asked, pile, :left, left, pair.left, allowance)
        and first_cuts.is_fit_to_try(asked, pile, :right, right, pair.right, allowance)
    }
  }

  // A check prints a true verdict on that list and that car, and exits with 0 just when they pass.
  claim before report.judgment(asked, pile, judged) {
    judged.is_true_of(asked, pile)
      and is_as_asked(asked, options)
      and last read_pile(_) returned listed
      and identical(listed, pile)
  }

  claim if succeeds and options.check {
    any report.judgment(_, _, judged) returned text {
      io.printed() == text.bytes and result == (if judged.passes() { 0 } else { 1 })
    }
  }

  claim if fails Failure.no_pair(_) or fails Failure.bad_input(_) { io.printed() == [] }

  pile = read_pile(options)
  asked = describe_car(options, pile)
  if options.check {
    judged = Verdict(asked, pile)
    print(report.judgment(asked, pile, judged))
    return if judged.passes() { 0 } else { 1 }
  }

  pair = search.best_pair(asked, pile, options.effort * steps_per_effort) catch reason {
    fail Failure.no_pair(refusal.no_pair(asked, pile, reason))
  }

  // The sheet is out before any work on the first cuts, so that nothing there can lose it.
  print(report.sheet(asked, pile, pair))
  if options.allowance is some(allowance) {
    left = first_cuts.spring(asked, pile, :left, pair.left, allowance)
    right = first_cuts.spring(asked, pile, :right, pair.right, allowance)
    print(report.first_cut_list(pile, pair, left, right))
  }

  0
}

fn print(text: Str) {
  io.with_stdout(add => add(text)) catch e {
    fail Failure.write_failed("the output is incomplete: {e}")
  }
}

// This escapes line breaks, since the message may quote the file.
fn report_error(exit_code: u8, message: Str) -> u8 {
  io.report(exit_code, "leafspring: {system.unquoted_line(message)}")
}

// --keep is only a list so that a repeat can be refused, but cli's own help would invite one.
fn print_help(request: cli.Error) -> u8 {
  for line in request.help { Console.print("{line}".trim_suffix(" (can be repeated)")) }
  0
}

fn main() -> u8 {
  claim every run(_) returned exit_code { result == exit_code }

  options = cli.read<Options>("leafspring", prints_help: false) catch e {
    return if e.reason is :help { print_help(e) } else { cli.report(e) }
  }

  run(options) catch failure {
    match failure {
      :no_pair(message) => {
        io.print_error("leafspring: {message}")
        1
      }
      :bad_input(message) => report_error(2, message)
      :write_failed(message) => report_error(3, message)
    }
  }
}
