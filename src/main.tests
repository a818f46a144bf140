// Runs the real main on a simulated machine. The tests of its files and streams are here, and the
// rest are in end_to_end/, by subject.
import server/scenarios { CommandResult, run_command, start_command }

// With these two leaves there's only one pair, whose figures car.tests works out by hand.
pub const two_leaves = "name,length,thickness,arch\na,1400,15,120\nb,1400,15,120\n"
pub const request = "--load 650 --height 70"

// A car's two springs, with the right one listed first.
pub const right_spring = "name,length,thickness,arch,eyes,side\n"
  + "main-b,1248,8,148,yes,right\nb-3,560,8,34,,right\nb-2,900,8,82,,Right\n"

pub const both_springs =
  right_spring + "main-a,1250,8,156,yes,left\na-2,900,8,85,,left\na-3,560,8,35,,LEFT\n"

pub const car_and_spares = both_springs + "volga-2,660,7,65,,\nvolga-3,640,7.5,36,,\n"

// Lists two main leaves and two spares, each given as "length,thickness,arch".
pub fn mains_and_spares(sizes: [Str; 4]) -> Text {
  "name,length,thickness,arch,eyes\nmain-a,{sizes[0]},yes\nmain-b,{sizes[1]},yes\n"
    + "spare-c,{sizes[2]},no\nspare-d,{sizes[3]},no\n"
}

fn with_tool(listing: [u8], scene: fn()) {
  scenarios.run(main, autostart: false, files: [("pile.csv", listing)], scene)
}

// Runs the command at the least effort. The list is in pile.csv, and on standard input if the
// command is told to read that.
pub fn ask(options: Str, listing: [u8], file: Str = "-") -> CommandResult {
  var answer: CommandResult? = none
  input = if file == "-" { listing } else { listing[..0] }
  with_tool(listing, () => {
    answer = run_command("{file} {options} --effort 1", input: input)
  })

  answer else panic("the command was run")
}

pub fn printed(exit_code: u8, stdout: Str) -> CommandResult { CommandResult { exit_code, stdout } }

pub fn stopped(exit_code: u8, message: Str) -> CommandResult {
  CommandResult { exit_code, stderr: "leafspring: {message}\n" }
}

// The command printed nothing but a message that has these words.
pub fn expect_stopped(answer: CommandResult, exit_code: u8, words: Str) {
  expect answer.exit_code == exit_code and answer.stdout == "" and answer.stderr.contains(words)
}

test "offers a pair from a file or from standard input" with scenarios {
  offered = ask(request, two_leaves, file: "pile.csv")
  expect offered.exit_code == 0 and offered.stderr == ""
  expect offered.stdout.starts_with("""
    A pair with a span of 1400 mm, for an axle that carries 650 kg parked and 975 kg at full load.

                              Left  Right  Wanted
    Height parked (mm)        69.6   69.6  70 +/- 5
    Height at full load (mm)  44.5   44.5
    Bounce (Hz)               2.22   2.22  near 1.4
    Peak stress (MPa)          829    829  at most 900
    """)
  expect ask(request, two_leaves) == offered
}

test "a reader that goes away ends the tool with 141" with scenarios {
  with_tool(two_leaves, () => {
    process = start_command("pile.csv {request} --effort 1")
    process.close_output()
    expect process.wait_for_exit(1m) == 141
  })
}
