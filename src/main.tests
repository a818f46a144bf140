// These tests run the real main on a simulated machine.
import random
import server/scenarios { CommandResult, run_command, start_command }

// With these two leaves there's only one pair, whose figures car.tests works out by hand.
const two_leaves = "name,length,thickness,arch\na,1400,15,120\nb,1400,15,120\n"
const request = "--load 650 --height 70"

fn with_tool(listing: [u8], scene: fn()) {
  scenarios.run(main, autostart: false, files: [("pile.csv", listing)], scene)
}

// Runs the command at the least effort. The list is in pile.csv, and on standard input if the
// command is told to read that.
fn ask(options: Str, listing: [u8], file: Str = "-") -> CommandResult {
  var answer: CommandResult? = none
  input = if file == "-" { listing } else { listing[..0] }
  with_tool(listing, () => {
    answer = run_command("{file} {options} --effort 1", input: input)
  })

  answer else panic("the command was run")
}

fn printed(exit_code: u8, stdout: Str) -> CommandResult { CommandResult { exit_code, stdout } }

fn stopped(exit_code: u8, message: Str) -> CommandResult {
  CommandResult { exit_code, stderr: "leafspring: {message}\n" }
}

// The command printed nothing but a message that has these words.
fn expect_stopped(answer: CommandResult, exit_code: u8, words: Str) {
  expect answer.exit_code == exit_code and answer.stdout == "" and answer.stderr.contains(words)
}

test "offers a pair from a file or from standard input" with scenarios {
  offered = ask(request, two_leaves, file: "pile.csv")
  expect offered.exit_code == 0 and offered.stderr == ""
  expect offered.stdout.starts_with("""
    A pair with a span of 1400 mm, for an axle that carries 650 kg parked and 975 kg at full load.

                              Left  Right  Wanted
    Height parked (mm)        69.6   69.6  70 +/- 5
    Height at full load (mm)  44.5   44.5
    Bounce (Hz)               2.22   2.22  near 1.4
    Peak stress (MPa)          829    829  at most 900
    """)
  expect ask(request, two_leaves) == offered
}

test "by itself, the side column changes no answer" with scenarios {
  sided =
    "name,length,thickness,arch,side\na,1400,15,120,right\nb,1400,15,120,{each("left", "right")}\n"
  expect ask(request, sided) == ask(request, two_leaves)
}

test "each option reaches the model" with scenarios {
  // By hand: 1961 N on each end, 500 mm from the clamp, with I = 16875 and Z = 2250. The arch is
  // 88.2 mm once it's cut, and it sags 23.5 mm, or twice that at full load.
  options = "--load 800 --full-load 1600 --height 50 --tolerance 20 --span 1200 --clamp 200 "
    + "--width 60 --stress-limit 880 --bounce 3 --max-leaves 1"
  sheet = ask(options, "{two_leaves}c,900,10,50\nd,900,10,50\n").stdout
  expect sheet.contains("""
    Height parked (mm)        64.7   64.7  50 +/- 20
    Height at full load (mm)  41.1   41.1
    Bounce (Hz)               3.25   3.25  near 3
    Peak stress (MPa)          872    872  at most 880
    """)
  expect sheet.count("1200 mm        100 mm") == 2
}

test "with no --span, the longest two leaves set it wherever they're listed" with scenarios {
  var listing = "name,length,thickness,arch\n"
  for i in 0..30 { listing.add("short {i},{600 + i},7,30\n") }
  listing.add("a,1400,15,120\nb,1425,15,125\n")
  expect ask(request, listing).stdout.contains("a span of 1400 mm")
}

test "prints no sheet when there's no pair to offer" with scenarios {
  expect ask("{request} --full-load 1100", two_leaves) == stopped(
    1,
    "no pair was found that stays within 900 MPa up to full load.\nThe strongest reaches 935 MPa.",
  )
  expect ask("{request} --span 1500", two_leaves)
    == stopped(1, "each side needs a leaf that's at least as long as the 1500 mm span")
  expect ask(request, "name,length,thickness,arch\n")
    == stopped(1, "a pair needs at least two leaves")
  expect ask(request, "name,length,thickness,arch,eyes\na,900,7,90,yes\nb,900,7,90,no\n")
    == stopped(
      1,
      "each side needs a leaf with eyes, and no two are within 10 mm of each other.\n"
        + "If two are within 10 mm of the car's span, give it by --span.",
    )
}

// Lists two main leaves and two spares, each given as "length,thickness,arch".
fn mains_and_spares(sizes: [Str; 4]) -> Text {
  "name,length,thickness,arch,eyes\nmain-a,{sizes[0]},yes\nmain-b,{sizes[1]},yes\n"
    + "spare-c,{sizes[2]},no\nspare-d,{sizes[3]},no\n"
}

test "a spring that's overstressed where its leaves would meet isn't offered" with scenarios {
  // Both spares under main-a reach 899 MPa with contact at the tips, but would really reach 1169.
  listing = mains_and_spares(["1100,11,105", "1100,11.7,102", "400,7,3", "210,9,7"])
  refused = ask("--load 420 --height 71", listing)
  expect_stopped(refused, 1, "matched")
}

test "a pair that fails where its leaves would meet gives way to one that doesn't" with scenarios {
  listing = mains_and_spares(["1100,10,95", "1100,10.5,96", "380,5.5,5", "240,7.5,9"])
  expect ask("--load 320 --height 63 --stress-limit 1032", listing).stdout == """
    A pair with a span of 1100 mm, for an axle that carries 320 kg parked and 480 kg at full load.

                              Left  Right  Wanted
    Height parked (mm)        64.8   63.1  63 +/- 5
    Height at full load (mm)  47.5   46.7
    Bounce (Hz)               2.67   2.75  near 1.4
    Peak stress (MPa)         1030    640  at most 1032
    Touching anywhere (MPa)    976    640  at most 1032

    This pair rides noticeably harder than you wanted.

    Left spring, from the top down
    Leaf     Thickness   Length  Off each end  Peak stress  Tip parked  Tip full
    main-a       10 mm  1100 mm         whole      607 MPa
    spare-d     7.5 mm   240 mm         whole     1030 MPa      5771 N    7041 N
    spare-c     5.5 mm   200 mm         90 mm       39 MPa       clear     197 N

    Right spring, from the top down
    Leaf    Thickness   Length  Off each end  Peak stress  Tip parked  Tip full
    main-b    10.5 mm  1100 mm         whole      640 MPa

    """
}

const close_request = "--load 300 --height 116 --tolerance 0.5"

test "the limit on the touching stress has no margin" with scenarios {
  listing = mains_and_spares(["1200,9.5,170", "1200,10.4,158", "360,8,3", "200,9.5,6"])
  expect ask("{close_request} --stress-limit 939", listing).stdout == """
    A pair with a span of 1200 mm, for an axle that carries 300 kg parked and 450 kg at full load.

                               Left  Right  Wanted
    Height parked (mm)        116.2  115.8  116 +/- 0.5
    Height at full load (mm)   94.8   94.6
    Bounce (Hz)                2.41   2.42  near 1.4
    Peak stress (MPa)           785    673  at most 939
    Touching anywhere (MPa)     938    673  at most 939

    This pair rides noticeably harder than you wanted.

    Left spring, from the top down
    Leaf     Thickness   Length  Off each end  Peak stress  Tip parked  Tip full
    main-a      9.5 mm  1200 mm         whole      616 MPa
    spare-c       8 mm   360 mm         whole      785 MPa       285 N    1368 N
    spare-d     9.5 mm   200 mm         whole      751 MPa      8984 N   11290 N

    Right spring, from the top down
    Leaf    Thickness   Length  Off each end  Peak stress  Tip parked  Tip full
    main-b    10.4 mm  1200 mm         whole      673 MPa

    """

  refused = ask("{close_request} --stress-limit 938", listing)
  expect_stopped(refused, 1, "matched")
}

test "the left spring is the one whose top leaf is listed first" with scenarios {
  listing = [
    "name,length,thickness,arch,eyes,note",
    `spare-d,200,9.5,6,no,"rusty, but sound"`,
    "main-b,1200,10.4,158,yes,",
    `spare-c,360,8,3,no,"was 2"" longer"`,
    "main-a,1200,9.5,170,yes,the car's own",
  ].join("\n")
  offered = ask("{close_request} --stress-limit 1000", listing)
  expect offered.stdout == """
    A pair with a span of 1200 mm, for an axle that carries 300 kg parked and 450 kg at full load.

                               Left  Right  Wanted
    Height parked (mm)        115.8  116.2  116 +/- 0.5
    Height at full load (mm)   94.6   94.8
    Bounce (Hz)                2.42   2.41  near 1.4
    Peak stress (MPa)           673    785  at most 1000
    Touching anywhere (MPa)     673    938  at most 1000

    This pair rides noticeably harder than you wanted.

    Left spring, from the top down
    Leaf    Thickness   Length  Off each end  Peak stress  Tip parked  Tip full
    main-b    10.4 mm  1200 mm         whole      673 MPa

    Right spring, from the top down
    Leaf     Thickness   Length  Off each end  Peak stress  Tip parked  Tip full
    main-a      9.5 mm  1200 mm         whole      616 MPa
    spare-c       8 mm   360 mm         whole      785 MPa       285 N    1368 N
    spare-d     9.5 mm   200 mm         whole      751 MPa      8984 N   11290 N

    """
}

test "the strongest pair is judged by where its leaves would meet, too" with scenarios {
  listing = mains_and_spares(["1000,8,165", "1000,9.7,141", "490,8,10", "270,8.5,12"])
  expect ask("--load 380 --height 105", listing) == stopped(
    1,
    "no pair was found that stays within 900 MPa up to full load.\nThe strongest reaches 953 MPa.",
  )
}

test "a refusal doesn't call for top leaves that the pile has" with scenarios {
  header = "name,length,thickness,arch,eyes\n"
  far_apart = "{header}a,1400,15,120,yes\nb,1420,15,124,yes\n"
  expect ask("{request} --span 1410", far_apart).exit_code == 0
  refused = ask(request, far_apart)
  expect_stopped(refused, 1, "--span")

  stubs = "{header}a,300,15,20,yes\nb,305,15,20,yes\n"
  expect ask("{request} --clamp 300", stubs)
    == stopped(1, "each side needs a top leaf that's longer than the 300 mm clamp")
}

test "refuses a list that can't be read" with scenarios {
  expect ask(request, two_leaves, file: "x") == stopped(2, "\"x\": no such file or folder")
  expect ask(request, "{two_leaves}c,900,thin,50\n")
    == stopped(2, "line 4: thickness must be from 1 to 50 mm, not \"thin\"")

  latin_1: List<u8> = ['n', 0xf3]
  expect ask(request, latin_1, file: "pile.csv")
    == stopped(2, "the list of leaves has to be saved as UTF-8")
}

test "refuses a list whose ditto marks would hide a leaf" with scenarios {
  listing = """
    name,length,thickness,arch,eyes,note
    main-a,1200,9.5,170,yes,from the Volga
    main-b,1200,10.4,158,yes,"
    spare-c,360,8,3,no,"
    spare-d,200,9.5,6,no,from a truck

    """
  options = "--load 300 --height 116 --tolerance 0.5 --stress-limit 1000"
  expect ask(options, listing) == stopped(
    2,
    "line 3: a quote isn't closed on this line, and a cell can't run over more than one. "
      + `A " typed for "ditto" may be the cause`,
  )
}

test "refuses options that can't be right" with scenarios {
  (options, message) = each(
    ("--height 70", "--load"),
    ("--load 0 --height 70", "must be from 1 to 50000 kg"),
    ("--load nan --height 70", "--load"),
    ("--load 650 --height 70 --full-load 649", "--full-load is less than --load"),
    ("--load 650 --height 70 --span 300 --clamp 300", "has to be longer than the 300 mm clamp"),
    ("--load 650 --height 70 --add 0", "--add needs --keep"),
    ("--load 650 --height 70 --keep left --add 30", "must be from 0 to 29"),
    ("--load 650 --height 70 --check --add 1", "--add needs --keep"),
    ("--load 650 --height 70 --check --keep both", "--check can't be used with --keep"),
    ("--load 650 --height 70 --measured-left 70", "left spring is measured, but neither"),
    ("--load 650 --height 70 --keep right --measured-left 70", "left spring is measured"),
    ("--load 650 --height 70 --keep left --measured-right 70", "right spring is measured"),
    ("--load 650 --height 70 --keep neither", "--keep"),
  )
  refused = ask(options, two_leaves)
  expect_stopped(refused, 2, message)
}

test "a reader that goes away ends the tool with 141" with scenarios {
  with_tool(two_leaves, () => {
    process = start_command("pile.csv {request} --effort 1")
    process.close_output()
    expect process.wait_for_exit(1m) == 141
  })
}

// A car's two springs, with the right one listed first.
const right_spring = "name,length,thickness,arch,eyes,side\n"
  + "main-b,1248,8,148,yes,right\nb-3,560,8,34,,right\nb-2,900,8,82,,Right\n"

const both_springs =
  right_spring + "main-a,1250,8,156,yes,left\na-2,900,8,85,,left\na-3,560,8,35,,LEFT\n"

const car_and_spares = both_springs + "volga-2,660,7,65,,\nvolga-3,640,7.5,36,,\n"

test "one spring is kept, and the other is built to match it" with scenarios {
  listing = right_spring + "main-a,1250,8.5,145,yes,left\na-2,1000,10,100,,left\n"
  answer = ask("--load 400 --height 97 --tolerance 2 --keep right", listing)
  sheet = """
    A pair with a span of 1248 mm, for an axle that carries 400 kg parked and 600 kg at full load.

                              Left  Right  Wanted
    Height parked (mm)        95.2   95.6  97 +/- 2
    Height at full load (mm)  68.1   66.5
    Bounce (Hz)               2.14   2.06  near 1.4
    Peak stress (MPa)          784    769  at most 900
    Touching anywhere (MPa)    784    769  at most 900

    This pair rides noticeably harder than you wanted.

    Left spring, from the top down
    Leaf    Thickness   Length  Off each end  Peak stress  Tip parked  Tip full
    main-a     8.5 mm  1250 mm         whole      544 MPa
    a-2         10 mm   805 mm       97.5 mm      784 MPa      1263 N    1854 N

    Right spring, from the top down
    Leaf    Thickness   Length  Off each end  Peak stress  Tip parked  Tip full
    main-b       8 mm  1248 mm         whole      480 MPa
    b-2          8 mm   900 mm         whole      514 MPa      1100 N    1614 N
    b-3          8 mm   560 mm         whole      769 MPa      1242 N    1784 N

    """
  expect answer == printed(0, sheet)
}

test "each kept spring gains a leaf" with scenarios {
  answer = ask("--load 520 --height 94 --tolerance 2 --keep both --add 1", car_and_spares)
  sheet = """
    A pair with a span of 1250 mm, for an axle that carries 520 kg parked and 780 kg at full load.

                              Left  Right  Wanted
    Height parked (mm)        94.0   95.9  94 +/- 2
    Height at full load (mm)  62.1   63.1
    Bounce (Hz)               1.97   1.95  near 1.4
    Peak stress (MPa)          831    898  at most 900
    Touching anywhere (MPa)    831    898  at most 900

    This pair rides noticeably harder than you wanted.

    Left spring, from the top down
    Leaf     Thickness   Length  Off each end  Peak stress  Tip parked  Tip full
    main-a        8 mm  1250 mm         whole      627 MPa
    a-2           8 mm   900 mm         whole      551 MPa      1515 N    2261 N
    volga-3     7.5 mm   640 mm         whole      456 MPa      1609 N    2432 N
    a-3           8 mm   560 mm         whole      831 MPa      1358 N    1927 N

    Right spring, from the top down
    Leaf     Thickness   Length  Off each end  Peak stress  Tip parked  Tip full
    main-b        8 mm  1248 mm         whole      624 MPa
    b-2           8 mm   900 mm         whole      609 MPa      1630 N    2362 N
    volga-2       7 mm   625 mm       17.5 mm      898 MPa      2124 N    2935 N
    b-3           8 mm   560 mm         whole      757 MPa      1166 N    1755 N

    """
  expect answer == printed(0, sheet)
}

test "kept springs that already pass gain nothing" with scenarios {
  answer =
    ask("--load 400 --height 104 --tolerance 10 --bounce 2.2 --keep both --add 2", car_and_spares)
  sheet = """
    A pair with a span of 1250 mm, for an axle that carries 400 kg parked and 600 kg at full load.

                               Left  Right  Wanted
    Height parked (mm)        102.4   95.6  104 +/- 10
    Height at full load (mm)   73.1   66.5
    Bounce (Hz)                2.06   2.06  near 2.2
    Peak stress (MPa)           763    769  at most 900
    Touching anywhere (MPa)     763    769  at most 900

    Left spring, from the top down
    Leaf    Thickness   Length  Off each end  Peak stress  Tip parked  Tip full
    main-a       8 mm  1250 mm         whole      483 MPa
    a-2          8 mm   900 mm         whole      512 MPa      1092 N    1607 N
    a-3          8 mm   560 mm         whole      763 MPa      1228 N    1770 N

    Right spring, from the top down
    Leaf    Thickness   Length  Off each end  Peak stress  Tip parked  Tip full
    main-b       8 mm  1248 mm         whole      480 MPa
    b-2          8 mm   900 mm         whole      514 MPa      1100 N    1614 N
    b-3          8 mm   560 mm         whole      769 MPa      1242 N    1784 N

    """
  expect answer == printed(0, sheet)
}

test "a kept spring that's overstressed is refused by its side" with scenarios {
  expect ask("--load 520 --height 80 --keep right", car_and_spares)
    == stopped(1, "the right spring reaches 980 MPa")
  expect ask("--load 520 --height 80 --keep both --add 0", car_and_spares)
    == stopped(1, "the left spring reaches 975 MPa")
}

test "a refusal gives the car's left side first" with scenarios {
  expect ask("--load 400 --height 97 --keep both", car_and_spares).stderr == """
    leafspring: no safe, matched pair was found that stands at 97 +/- 5 mm.
    The nearest safe pair has
      one side at 102.4 mm parked, 73.1 mm at full load and 2.06 Hz
      the other at 95.6 mm parked, 66.5 mm at full load and 2.06 Hz

    """
}

test "a kept spring that's missing or doesn't fit is bad input" with scenarios {
  tied = car_and_spares.replace("a-3,560", "a-3,900")
  (options, listing, message) = each(
    ("--keep left", tied[..], "left spring has two leaves of the same length"),
    ("--keep left", right_spring, "left spring has no leaves"),
    ("--keep both", right_spring, "left spring has no leaves"),
    ("--check", right_spring, "left spring has no leaves"),
    ("--check", tied[..], "left spring has two leaves of the same length"),
    ("--keep both", two_leaves, "left spring has no leaves"),
    ("--keep right", two_leaves, "right spring has no leaves"),
    ("--keep both --span 1259", both_springs, "right spring has a top leaf that isn't within"),
    ("--keep right --max-leaves 2", both_springs, "right spring has 3 leaves"),
    (
      "--keep left --clamp 300",
      "name,length,thickness,arch,side\na,300,8,9,left",
      "left spring has a top leaf that's no longer",
    ),
  )
  refused = ask("--load 400 --height 100 {options}", listing)
  expect_stopped(refused, 2, message)
}

test "a spring that isn't kept needn't fit" with scenarios {
  tied = car_and_spares.replace("a-3,560", "a-3,900")
  expect ask("--load 400 --height 100 --keep right", tied).exit_code == 0
}

test "springs that fail the check get their faults and their figures" with scenarios {
  answer = ask("--load 520 --height 85 --check", car_and_spares)
  judgment = """
    These springs fail:
    - left is overstressed
    - right is overstressed
    - right is too low
    - parked heights differ
    - full-load heights differ

    A pair with a span of 1250 mm, for an axle that carries 520 kg parked and 780 kg at full load.

                              Left  Right  Wanted
    Height parked (mm)        84.8   78.1  85 +/- 5
    Height at full load (mm)  46.7   40.2
    Bounce (Hz)               1.81   1.81  near 1.4
    Peak stress (MPa)          974    980  at most 900
    Touching anywhere (MPa)    974    980  at most 900

    This pair rides noticeably harder than you wanted.

    Left spring, from the top down
    Leaf    Thickness   Length  Off each end  Peak stress  Tip parked  Tip full
    main-a       8 mm  1250 mm         whole      627 MPa
    a-2          8 mm   900 mm         whole      660 MPa      1401 N    2070 N
    a-3          8 mm   560 mm         whole      974 MPa      1553 N    2259 N

    Right spring, from the top down
    Leaf    Thickness   Length  Off each end  Peak stress  Tip parked  Tip full
    main-b       8 mm  1248 mm         whole      624 MPa
    b-2          8 mm   900 mm         whole      662 MPa      1408 N    2076 N
    b-3          8 mm   560 mm         whole      980 MPa      1567 N    2271 N

    """
  expect answer == printed(1, judgment)
}

test "springs that pass the check get the sheet that keeping them would" with scenarios {
  options = "--load 400 --height 104 --tolerance 10"
  sheet = ask("{options} --keep both", car_and_spares).stdout
  expect ask("{options} --check", car_and_spares) == printed(0, "These springs pass.\n\n{sheet}")
}

test "a check goes by a measured height" with scenarios {
  answer = ask("--load 400 --height 97 --check --measured-left 98", car_and_spares)
  judgment = """
    These springs pass.

    A pair with a span of 1250 mm, for an axle that carries 400 kg parked and 600 kg at full load.

                              Left  Right  Wanted
    Height parked (mm)        98.0   95.6  97 +/- 5
    Height at full load (mm)  68.7   66.5
    Correction (mm)           -4.4    0.0
    Bounce (Hz)               2.06   2.06  near 1.4
    Peak stress (MPa)          763    769  at most 900
    Touching anywhere (MPa)    763    769  at most 900

    This pair rides noticeably harder than you wanted.

    Left spring, from the top down
    Leaf    Thickness   Length  Off each end  Peak stress  Tip parked  Tip full
    main-a       8 mm  1250 mm         whole      483 MPa
    a-2          8 mm   900 mm         whole      512 MPa      1092 N    1607 N
    a-3          8 mm   560 mm         whole      763 MPa      1228 N    1770 N

    Right spring, from the top down
    Leaf    Thickness   Length  Off each end  Peak stress  Tip parked  Tip full
    main-b       8 mm  1248 mm         whole      480 MPa
    b-2          8 mm   900 mm         whole      514 MPa      1100 N    1614 N
    b-3          8 mm   560 mm         whole      769 MPa      1242 N    1784 N

    """
  expect answer == printed(0, judgment)
}

test "the corrections still count once leaves are added" with scenarios {
  options = "--load 520 --height 94 --tolerance 1 --keep both --add 1 "
    + "--measured-left 79 --measured-right 82"
  answer = ask(options, both_springs + "volga-2,700,7,62,,\nvolga-3,610,6.5,46,,\n")
  sheet = """
    A pair with a span of 1250 mm, for an axle that carries 520 kg parked and 780 kg at full load.

                              Left  Right  Wanted
    Height parked (mm)        93.1   93.2  94 +/- 1
    Height at full load (mm)  60.3   59.5
    Correction (mm)           -5.8    3.9
    Bounce (Hz)               1.95   1.92  near 1.4
    Peak stress (MPa)          796    827  at most 900
    Touching anywhere (MPa)    796    827  at most 900

    This pair rides noticeably harder than you wanted.

    Left spring, from the top down
    Leaf     Thickness   Length  Off each end  Peak stress  Tip parked  Tip full
    main-a        8 mm  1250 mm         whole      627 MPa
    a-2           8 mm   900 mm         whole      574 MPa      1576 N    2311 N
    volga-2       7 mm   635 mm       32.5 mm      704 MPa      1867 N    2661 N
    a-3           8 mm   560 mm         whole      796 MPa      1254 N    1846 N

    Right spring, from the top down
    Leaf     Thickness   Length  Off each end  Peak stress  Tip parked  Tip full
    main-b        8 mm  1248 mm         whole      624 MPa
    b-2           8 mm   900 mm         whole      616 MPa      1548 N    2267 N
    volga-3     6.5 mm   610 mm         whole      698 MPa      1890 N    2693 N
    b-3           8 mm   560 mm         whole      827 MPa      1309 N    1917 N

    """
  expect answer == printed(0, sheet)
}

test "a refusal gives corrected heights, and stresses that aren't" with scenarios {
  expect ask("--load 400 --height 97 --keep both --measured-right 90", car_and_spares).stderr
    .contains("the other at 90.0 mm parked, 60.9 mm at full load and 2.06 Hz")
  expect ask("--load 520 --height 100 --keep right --measured-right 100", car_and_spares)
    == stopped(1, "the right spring reaches 980 MPa")
}

test "a correction that rounds to nothing has no sign" with scenarios {
  // By hand, each stands at 69.643 mm.
  listing = "name,length,thickness,arch,side\na,1400,15,120,left\nb,1400,15,120,right\n"
  answer = ask("--load 650 --height 70 --check --measured-right 69.6", listing)
  expect answer.stdout.contains("Correction (mm)            0.0    0.0\n")
}

test "a correction of over 30 mm is bad input" with scenarios {
  // The right spring stands at 95.6 mm in the model.
  options = "--load 400 --height 97 {each("--check", "--keep both")} --measured-right"
  (within, beyond) = each((65.7, 65.5), (125.5, 125.7))
  expect ask("{options} {within}", car_and_spares).exit_code == 1
  expect ask("{options} {beyond}", car_and_spares) == stopped(
    2,
    "the right spring measures {beyond} mm, but stands at 95.6 mm in the model. "
      + "That's a correction of over 30 mm, so the load or a measurement must be wrong",
  )
}

test "measurements that are exactly at the tolerance are within it" with scenarios {
  // Each difference is a little over 5 in binary. The springs are alike, so they differ by as much
  // at full load.
  listing = "name,length,thickness,arch,side\na,1400,15,120,left\nb,1400,15,120,right\n"
  (low, high) = each(("60.4", "65.4"), ("59.9", "64.9"))
  options = "--load 650 --height {each(low, high)} {each("--check", "--keep both")} "
    + "--measured-left {low} --measured-right {high}"
  answer = ask(options, listing)
  expect answer.exit_code == 0 and answer.stdout.contains(" {low}   {high} ")
  expect ask("{options}000001", listing).exit_code == 1
}

test "first cuts follow the sheet" with scenarios {
  options = "--load 400 --height 94 --tolerance 0.3 --max-leaves 2 --allowance 30"
  listing = """
    name,length,thickness,arch,eyes,side
    main-a,1200,9,160,yes,
    main-b,1200,9,156,yes,
    volga-2,980,9,102,,
    uaz-2,940,9,107,,
    """
  sheet = """
    A pair with a span of 1200 mm, for an axle that carries 400 kg parked and 600 kg at full load.

                              Left  Right  Wanted
    Height parked (mm)        94.0   94.0  94 +/- 0.3
    Height at full load (mm)  61.6   61.6
    Bounce (Hz)               1.96   1.96  near 1.4
    Peak stress (MPa)          872    888  at most 900
    Touching anywhere (MPa)    872    888  at most 900

    This pair rides noticeably harder than you wanted.

    Left spring, from the top down
    Leaf     Thickness   Length  Off each end  Peak stress  Tip parked  Tip full
    main-a        9 mm  1200 mm         whole      872 MPa
    volga-2       9 mm   400 mm        290 mm      790 MPa      2329 N    3555 N

    Right spring, from the top down
    Leaf    Thickness   Length  Off each end  Peak stress  Tip parked  Tip full
    main-b       9 mm  1200 mm         whole      872 MPa
    uaz-2        9 mm   400 mm        270 mm      888 MPa      2771 N    3997 N

    First cuts, to try on the car
    Leaf     Side   Length  Off each end
    volga-2  left   430 mm        275 mm
    uaz-2    right  430 mm        255 mm
    Parked on these: left 95.6 mm, right 96.0 mm.
    Don't cut these longer, or trim a spring only part of the way. Either can overstress it.

    """
  expect ask(options, listing) == printed(0, sheet)
}

test "first cuts' heights are corrected" with scenarios {
  options = "--load 520 --height 92 --tolerance 0.5 --keep both --add 1 "
    + "--measured-left 79 --measured-right 82 --allowance 20"
  listing = both_springs + "volga-2,720,7,58,,\nuaz-3,740,7,62,,\n"
  sheet = """
    A pair with a span of 1250 mm, for an axle that carries 520 kg parked and 780 kg at full load.

                              Left  Right  Wanted
    Height parked (mm)        91.8   92.3  92 +/- 0.5
    Height at full load (mm)  59.4   58.9
    Correction (mm)           -5.8    3.9
    Bounce (Hz)               1.96   1.93  near 1.4
    Peak stress (MPa)          821    797  at most 900
    Touching anywhere (MPa)    821    798  at most 900

    This pair rides noticeably harder than you wanted.

    Left spring, from the top down
    Leaf    Thickness   Length  Off each end  Peak stress  Tip parked  Tip full
    main-a       8 mm  1250 mm         whole      627 MPa
    a-2          8 mm   900 mm         whole      507 MPa      1560 N    2300 N
    uaz-3        7 mm   665 mm       37.5 mm      579 MPa      1646 N    2386 N
    a-3          8 mm   560 mm         whole      821 MPa      1308 N    1903 N

    Right spring, from the top down
    Leaf     Thickness   Length  Off each end  Peak stress  Tip parked  Tip full
    main-b        8 mm  1248 mm         whole      624 MPa
    b-2           8 mm   900 mm         whole      667 MPa      1537 N    2260 N
    volga-2       7 mm   585 mm       67.5 mm      683 MPa      2013 N    2904 N
    b-3           8 mm   560 mm         whole      797 MPa      1272 N    1849 N

    First cuts, to try on the car
    Leaf     Side   Length  Off each end
    uaz-3    left   685 mm       27.5 mm
    volga-2  right  605 mm       57.5 mm
    Parked on these: left 92.3 mm, right 93.2 mm.
    Don't cut these longer, or trim a spring only part of the way. Either can overstress it.

    """
  expect ask(options, listing) == printed(0, sheet)
}

test "a first cut leaves a leaf whole if it has too little to spare" with scenarios {
  options = "--load 520 --height 92 --tolerance 0.3 --keep both --add 1 "
    + "--measured-left 79 --measured-right 82 --allowance 45"
  listing = both_springs + "volga-2,731,6.5,63,,\nuaz-3,696,6.5,61,,\n"
  sheet = """
    A pair with a span of 1250 mm, for an axle that carries 520 kg parked and 780 kg at full load.

                              Left  Right  Wanted
    Height parked (mm)        91.8   92.1  92 +/- 0.3
    Height at full load (mm)  58.5   58.2
    Correction (mm)           -5.8    3.9
    Bounce (Hz)               1.93   1.91  near 1.4
    Peak stress (MPa)          835    830  at most 900
    Touching anywhere (MPa)    835    830  at most 900

    This pair rides noticeably harder than you wanted.

    Left spring, from the top down
    Leaf    Thickness   Length  Off each end  Peak stress  Tip parked  Tip full
    main-a       8 mm  1250 mm         whole      627 MPa
    a-2          8 mm   900 mm         whole      504 MPa      1560 N    2289 N
    uaz-3      6.5 mm   665 mm       15.5 mm      618 MPa      1645 N    2347 N
    a-3          8 mm   560 mm         whole      835 MPa      1322 N    1936 N

    Right spring, from the top down
    Leaf     Thickness   Length  Off each end  Peak stress  Tip parked  Tip full
    main-b        8 mm  1248 mm         whole      624 MPa
    b-2           8 mm   900 mm         whole      633 MPa      1534 N    2252 N
    volga-2     6.5 mm   600 mm       65.5 mm      673 MPa      1896 N    2719 N
    b-3           8 mm   560 mm         whole      830 MPa      1319 N    1925 N

    First cuts, to try on the car
    Leaf     Side   Length  Off each end
    uaz-3    left   696 mm         whole
    volga-2  right  645 mm         43 mm
    Parked on these: left 92.4 mm, right 93.6 mm.
    Don't cut these longer, or trim a spring only part of the way. Either can overstress it.

    """
  expect ask(options, listing) == printed(0, sheet)
}

test "the least allowance is 5 mm" with scenarios {
  options = "--load 520 --height 94 --tolerance 0.4 --keep both --add 1 "
    + "--measured-left 79 --measured-right 82 --allowance 5"
  listing = both_springs + "volga-2,703,7.5,61,,\nuaz-3,773,7.5,76,,\n"
  sheet = """
    A pair with a span of 1250 mm, for an axle that carries 520 kg parked and 780 kg at full load.

                              Left  Right  Wanted
    Height parked (mm)        93.7   94.1  94 +/- 0.4
    Height at full load (mm)  61.1   60.7
    Correction (mm)           -5.8    3.9
    Bounce (Hz)               1.95   1.93  near 1.4
    Peak stress (MPa)          775    848  at most 900
    Touching anywhere (MPa)    776    854  at most 900

    This pair rides noticeably harder than you wanted.

    Left spring, from the top down
    Leaf    Thickness   Length  Off each end  Peak stress  Tip parked  Tip full
    main-a       8 mm  1250 mm         whole      627 MPa
    a-2          8 mm   900 mm         whole      653 MPa      1584 N    2321 N
    uaz-3      7.5 mm   600 mm       86.5 mm      775 MPa      2131 N    3033 N
    a-3          8 mm   560 mm         whole      741 MPa      1159 N    1719 N

    Right spring, from the top down
    Leaf     Thickness   Length  Off each end  Peak stress  Tip parked  Tip full
    main-b        8 mm  1248 mm         whole      624 MPa
    b-2           8 mm   900 mm         whole      728 MPa      1559 N    2283 N
    b-3           8 mm   560 mm         whole      678 MPa      2318 N    3301 N
    volga-2     7.5 mm   510 mm       96.5 mm      848 MPa      1413 N    1938 N

    First cuts, to try on the car
    Leaf     Side   Length  Off each end
    uaz-3    left   605 mm         84 mm
    volga-2  right  515 mm         94 mm
    Parked on these: left 94.0 mm, right 94.1 mm.
    Don't cut these longer, or trim a spring only part of the way. Either can overstress it.

    """
  expect ask(options, listing) == printed(0, sheet)
}

test "a side that has no first cuts still gets its height" with scenarios {
  // The test "each kept spring gains a leaf" has this sheet.
  options = "--load 520 --height 94 --tolerance 2 --keep both --add 1"
  sheet = ask(options, car_and_spares).stdout
  list = """
    First cuts, to try on the car
    Leaf     Side   Length  Off each end
    volga-2  right  660 mm         whole
    Parked on these: left 94.0 mm, right 97.6 mm.
    Don't cut these longer, or trim a spring only part of the way. Either can overstress it.

    """
  expect ask("{options} --allowance 100", car_and_spares) == printed(0, "{sheet}\n{list}")
}

test "top leaves need no first cut" with scenarios {
  options = "--load 300 --height 120 --span 1200 --allowance 20"
  listing = """
    name,length,thickness,arch,eyes,side
    truck-1,1260,11,172,,
    truck-2,1230,11,165,,
    """
  sheet = """
    A pair with a span of 1200 mm, for an axle that carries 300 kg parked and 450 kg at full load.

                               Left  Right  Wanted
    Height parked (mm)        120.3  121.3  120 +/- 5
    Height at full load (mm)  102.5  103.5
    Bounce (Hz)                2.64   2.64  near 1.4
    Peak stress (MPa)           602    602  at most 900
    Touching anywhere (MPa)     602    602  at most 900

    This pair rides noticeably harder than you wanted.

    Left spring, from the top down
    Leaf     Thickness   Length  Off each end  Peak stress  Tip parked  Tip full
    truck-1      11 mm  1200 mm         30 mm      602 MPa

    Right spring, from the top down
    Leaf     Thickness   Length  Off each end  Peak stress  Tip parked  Tip full
    truck-2      11 mm  1200 mm         15 mm      602 MPa

    Nothing needs a first cut.

    """
  expect ask(options, listing) == printed(0, sheet)
}

test "an allowance that can't be used is refused by name" with scenarios {
  options = each(
    "--tolerance 2 --keep both --add 1 --allowance 12",
    "--check --allowance 20",
    "--allowance 0",
    "--allowance -5",
    "--allowance 105",
    "--allowance 7.5",
    "--allowance some",
  )
  refused = ask("--load 520 --height 94 {options}", car_and_spares)
  expect refused.exit_code == 2 and refused.stdout == ""
  expect refused.stderr.lines()[0].contains("--allowance")
}

test "an allowance changes no refusal" with scenarios {
  options = each("--load 520 --height 80 --keep right", "--load 400 --height 97 --keep both")
  refused = ask(options, car_and_spares)
  expect refused.exit_code == 1 and ask("{options} --allowance 20", car_and_spares) == refused
}

test "a spring that can't bear the allowance keeps its rows, and holds back nothing else"
    with scenarios {
  options = "--load 490 --height 82"
  listing = "name,length,thickness,arch,eyes\nmain-a,1200,7,176,yes\nmain-b,1200,7,181,yes\n"
    + "s0,1005,7.5,132,\ns1,1294,6,180,\ns2,1294,6.5,236,\n"
    + "s3,1082,8,154,\ns4,638,7,29,\ns5,1094,7,127,\n"
  answer = ask("{options} --allowance 5", listing)
  expect answer.exit_code == 0 and answer.stdout.starts_with(ask(options, listing).stdout)
  expect answer.stdout.contains("""
    s0         7.5 mm   815 mm         95 mm      900 MPa      1334 N    2030 N
    s4           7 mm   400 mm        119 mm      745 MPa      1067 N    2028 N

    First cuts, to try on the car
    Leaf  Side   Length  Off each end
    s2    left   855 mm      219.5 mm
    s5    left   550 mm        272 mm
    s1    left   230 mm        532 mm
    s0    right  815 mm         95 mm
    s4    right  400 mm        119 mm
    """)
}

test "springs that pass get a warning if both stand too low for the load" with scenarios {
  answer =
    ask("--load 380 --height 80 --check --measured-left 79 --measured-right 82", car_and_spares)
  judgment = """
    These springs pass.

    A pair with a span of 1250 mm, for an axle that carries 380 kg parked and 570 kg at full load.

                               Left  Right  Wanted
    Height parked (mm)         79.0   82.0  80 +/- 5
    Height at full load (mm)   51.2   54.3
    Correction (mm)           -26.3  -16.5
    Bounce (Hz)                2.11   2.12  near 1.4
    Peak stress (MPa)           728    734  at most 900
    Touching anywhere (MPa)     728    734  at most 900

    The car stands lower than this load explains. If it's heavier, the stresses are higher.

    This pair rides noticeably harder than you wanted.

    Left spring, from the top down
    Leaf    Thickness   Length  Off each end  Peak stress  Tip parked  Tip full
    main-a       8 mm  1250 mm         whole      459 MPa
    a-2          8 mm   900 mm         whole      488 MPa      1040 N    1529 N
    a-3          8 mm   560 mm         whole      728 MPa      1173 N    1689 N

    Right spring, from the top down
    Leaf    Thickness   Length  Off each end  Peak stress  Tip parked  Tip full
    main-b       8 mm  1248 mm         whole      456 MPa
    b-2          8 mm   900 mm         whole      490 MPa      1049 N    1537 N
    b-3          8 mm   560 mm         whole      734 MPa      1188 N    1703 N

    """
  expect answer == printed(0, judgment)
}

test "one low side gets no warning if the other was measured too" with scenarios {
  answer =
    ask("--load 470 --height 80 --check --measured-left 79 --measured-right 82", car_and_spares)
  judgment = """
    These springs pass.

    A pair with a span of 1250 mm, for an axle that carries 470 kg parked and 705 kg at full load.

                               Left  Right  Wanted
    Height parked (mm)         79.0   82.0  80 +/- 5
    Height at full load (mm)   44.6   47.8
    Correction (mm)           -13.1   -3.4
    Bounce (Hz)                1.90   1.90  near 1.4
    Peak stress (MPa)           886    892  at most 900
    Touching anywhere (MPa)     886    892  at most 900

    This pair rides noticeably harder than you wanted.

    Left spring, from the top down
    Leaf    Thickness   Length  Off each end  Peak stress  Tip parked  Tip full
    main-a       8 mm  1250 mm         whole      567 MPa
    a-2          8 mm   900 mm         whole      598 MPa      1272 N    1877 N
    a-3          8 mm   560 mm         whole      886 MPa      1418 N    2055 N

    Right spring, from the top down
    Leaf    Thickness   Length  Off each end  Peak stress  Tip parked  Tip full
    main-b       8 mm  1248 mm         whole      564 MPa
    b-2          8 mm   900 mm         whole      600 MPa      1280 N    1884 N
    b-3          8 mm   560 mm         whole      892 MPa      1432 N    2068 N

    """
  expect answer == printed(0, judgment)
}

test "one low side gets the warning if it's the only one measured" with scenarios {
  answer = ask("--load 470 --height 80 --check --measured-left 79", car_and_spares)
  judgment = """
    These springs fail:
    - right is too high
    - parked heights differ
    - full-load heights differ

    A pair with a span of 1250 mm, for an axle that carries 470 kg parked and 705 kg at full load.

                               Left  Right  Wanted
    Height parked (mm)         79.0   85.4  80 +/- 5
    Height at full load (mm)   44.6   51.2
    Correction (mm)           -13.1    0.0
    Bounce (Hz)                1.90   1.90  near 1.4
    Peak stress (MPa)           886    892  at most 900
    Touching anywhere (MPa)     886    892  at most 900

    The car stands lower than this load explains. If it's heavier, the stresses are higher.

    This pair rides noticeably harder than you wanted.

    Left spring, from the top down
    Leaf    Thickness   Length  Off each end  Peak stress  Tip parked  Tip full
    main-a       8 mm  1250 mm         whole      567 MPa
    a-2          8 mm   900 mm         whole      598 MPa      1272 N    1877 N
    a-3          8 mm   560 mm         whole      886 MPa      1418 N    2055 N

    Right spring, from the top down
    Leaf    Thickness   Length  Off each end  Peak stress  Tip parked  Tip full
    main-b       8 mm  1248 mm         whole      564 MPa
    b-2          8 mm   900 mm         whole      600 MPa      1280 N    1884 N
    b-3          8 mm   560 mm         whole      892 MPa      1432 N    2068 N

    """
  expect answer == printed(1, judgment)
}

test "a sheet can have both warnings" with scenarios {
  options = "--load 520 --height 77 --tolerance 0.5 --keep both --add 1 "
    + "--measured-left 64 --measured-right 67 --allowance 20"
  listing = both_springs + "volga-2,720,7,58,,\nuaz-3,740,7,62,,\n"
  sheet = """
    A pair with a span of 1250 mm, for an axle that carries 520 kg parked and 780 kg at full load.

                               Left  Right  Wanted
    Height parked (mm)         76.8   77.3  77 +/- 0.5
    Height at full load (mm)   44.4   43.9
    Correction (mm)           -20.8  -11.1
    Bounce (Hz)                1.96   1.93  near 1.4
    Peak stress (MPa)           821    797  at most 900
    Touching anywhere (MPa)     821    798  at most 900

    The car stands lower than this load explains. If it's heavier, the stresses are higher.

    This pair rides noticeably harder than you wanted.

    Left spring, from the top down
    Leaf    Thickness   Length  Off each end  Peak stress  Tip parked  Tip full
    main-a       8 mm  1250 mm         whole      627 MPa
    a-2          8 mm   900 mm         whole      507 MPa      1560 N    2300 N
    uaz-3        7 mm   665 mm       37.5 mm      579 MPa      1646 N    2386 N
    a-3          8 mm   560 mm         whole      821 MPa      1308 N    1903 N

    Right spring, from the top down
    Leaf     Thickness   Length  Off each end  Peak stress  Tip parked  Tip full
    main-b        8 mm  1248 mm         whole      624 MPa
    b-2           8 mm   900 mm         whole      667 MPa      1537 N    2260 N
    volga-2       7 mm   585 mm       67.5 mm      683 MPa      2013 N    2904 N
    b-3           8 mm   560 mm         whole      797 MPa      1272 N    1849 N

    First cuts, to try on the car
    Leaf     Side   Length  Off each end
    uaz-3    left   685 mm       27.5 mm
    volga-2  right  605 mm       57.5 mm
    Parked on these: left 77.3 mm, right 78.2 mm.
    Don't cut these longer, or trim a spring only part of the way. Either can overstress it.

    """
  expect ask(options, listing) == printed(0, sheet)
}

test "--keep can't be given twice" with scenarios {
  keeps = "--keep {each(car.Keep.all).name} --keep {each(car.Keep.all).name}"
  others = each("--add 1", "--check", "--keep=both")
  refused = ask(
    "--load 520 --height 94 {keeps} {others}",
    both_springs + "volga-2,700,7,62,,\nvolga-3,610,6.5,46,,\n",
  )
  expect refused.exit_code == 2 and refused.stdout == ""
  expect refused.stderr.lines()[0].contains("--keep both")
}

test "any other option's last value wins" with scenarios {
  expect ask("--load 900 {request}", two_leaves) == ask(request, two_leaves)
}

test "the help doesn't say that --keep can be repeated" with scenarios {
  help = ask("--help", "")
  expect help.exit_code == 0 and help.stdout.contains("(one of left, right, both)\n")
}

test "a long leaf without eyes doesn't set the span" with scenarios {
  options = "--load 200 --height 160"
  listing = "name,length,thickness,arch,eyes\n"
    + "a,1500,12,200,yes\nb,1500,12,150,yes\nc,1495,12,199,yes\ns,1510,7,200,\n"
  sheet = """
    A pair with a span of 1500 mm, for an axle that carries 200 kg parked and 300 kg at full load.

                               Left  Right  Wanted
    Height parked (mm)        162.2  161.6  160 +/- 5
    Height at full load (mm)  143.3  142.9
    Bounce (Hz)                2.56   2.58  near 1.4
    Peak stress (MPa)           429    428  at most 900
    Touching anywhere (MPa)     429    428  at most 900

    This pair rides noticeably harder than you wanted.

    Left spring, from the top down
    Leaf  Thickness   Length  Off each end  Peak stress  Tip parked  Tip full
    a         12 mm  1500 mm         whole      429 MPa

    Right spring, from the top down
    Leaf  Thickness   Length  Off each end  Peak stress  Tip parked  Tip full
    c         12 mm  1495 mm         whole      428 MPa

    """
  expect ask("{options} --max-leaves 1", listing) == printed(0, sheet)
  expect ask(options, listing).stdout.starts_with("A pair with a span of 1500 mm")
}

test "spare main leaves don't hide an easy pair, in any order of rows" with scenarios {
  var rng = random.new(each(0..12))
  var rows = [
    "left-1,1350,9,139,yes",
    "left-2,940,9,67,",
    "left-3,530,9,21,",
    "right-1,1350,9,139,yes",
    "right-2,940,9,67,",
    "right-3,530,9,21,",
    "spare-1,1350,10,175,yes",
    "spare-2,1350,11,149,yes",
  ]
  rng.shuffle(edit rows)
  listing = "name,length,thickness,arch,eyes\n" + rows.join("\n")
  expect ask("--load 530 --height 65", listing).exit_code == 0
}

test "an uncut pair is found beside two spare main leaves" with scenarios {
  options = "--load 530 --height 81 --tolerance 0.5 --max-leaves 2"
  listing = """
    name,length,thickness,arch,eyes,side
    main-a,1180,10,130,yes,
    a-2,600,10,34,,
    main-b,1180,10,126,yes,
    b-2,610,10,38,,
    spare-1,1180,11.5,99,yes,
    spare-2,1180,12,124,yes,
    """
  sheet = """
    A pair with a span of 1180 mm, for an axle that carries 530 kg parked and 795 kg at full load.

                              Left  Right  Wanted
    Height parked (mm)        80.5   80.6  81 +/- 0.5
    Height at full load (mm)  55.6   55.8
    Bounce (Hz)               2.23   2.24  near 1.4
    Peak stress (MPa)          808    870  at most 900
    Touching anywhere (MPa)    808    870  at most 900

    This pair rides noticeably harder than you wanted.

    Left spring, from the top down
    Leaf    Thickness   Length  Off each end  Peak stress  Tip parked  Tip full
    main-a      10 mm  1180 mm         whole      678 MPa
    a-2         10 mm   600 mm         whole      808 MPa      1802 N    2692 N

    Right spring, from the top down
    Leaf    Thickness   Length  Off each end  Peak stress  Tip parked  Tip full
    main-b      10 mm  1180 mm         whole      667 MPa
    b-2         10 mm   610 mm         whole      870 MPa      1974 N    2843 N

    """
  expect ask(options, listing) == printed(0, sheet)
}

test "an uncut pair is found beside five spare main leaves" with scenarios {
  options = "--load 330 --height 50 --tolerance 0.5 --max-leaves 2"
  listing = """
    name,length,thickness,arch,eyes,side
    main-a,1230,8,120,yes,
    a-2,620,8,30,,
    main-b,1230,8,112,yes,
    b-2,640,8,37,,
    spare-1,1230,9,96,yes,
    spare-2,1230,10,117,yes,
    spare-3,1230,8.5,129,yes,
    spare-4,1230,10,125,yes,
    spare-5,1230,10,122,yes,
    """
  sheet = """
    A pair with a span of 1230 mm, for an axle that carries 330 kg parked and 495 kg at full load.

                              Left  Right  Wanted
    Height parked (mm)        49.9   49.6  50 +/- 0.5
    Height at full load (mm)  15.1   15.3
    Bounce (Hz)               1.89   1.90  near 1.4
    Peak stress (MPa)          810    891  at most 900
    Touching anywhere (MPa)    810    891  at most 900

    This pair rides noticeably harder than you wanted.

    Left spring, from the top down
    Leaf    Thickness   Length  Off each end  Peak stress  Tip parked  Tip full
    main-a       8 mm  1230 mm         whole      694 MPa
    a-2          8 mm   620 mm         whole      810 MPa      1103 N    1662 N

    Right spring, from the top down
    Leaf    Thickness   Length  Off each end  Peak stress  Tip parked  Tip full
    main-b       8 mm  1230 mm         whole      671 MPa
    b-2          8 mm   640 mm         whole      891 MPa      1227 N    1760 N

    """
  expect ask(options, listing) == printed(0, sheet)
}

test "a check reads decimal commas, and goes by the full load, clamp and width" with scenarios {
  options = "--load 400 --full-load 560 --height 95 --clamp 120 --width 60 --check"
  listing = """
    name;length;thickness;arch;width;eyes;side
    main-a;1250;8,5;150;57;yes;left
    a-2;850;8,5;72;;;left
    main-b;1250;8,5;151,5;57;yes;right
    b-2;850;8,5;70;;;right
    """
  judgment = """
    These springs pass.

    A pair with a span of 1250 mm, for an axle that carries 400 kg parked and 560 kg at full load.

                              Left  Right  Wanted
    Height parked (mm)        98.7   98.4  95 +/- 5
    Height at full load (mm)  77.5   77.1
    Bounce (Hz)               2.16   2.16  near 1.4
    Peak stress (MPa)          667    648  at most 900
    Touching anywhere (MPa)    667    648  at most 900

    This pair rides noticeably harder than you wanted.

    Left spring, from the top down
    Leaf    Thickness   Length  Off each end  Peak stress  Tip parked  Tip full
    main-a     8.5 mm  1250 mm         whole      428 MPa
    a-2        8.5 mm   850 mm         whole      667 MPa       953 N    1320 N

    Right spring, from the top down
    Leaf    Thickness   Length  Off each end  Peak stress  Tip parked  Tip full
    main-b     8.5 mm  1250 mm         whole      448 MPa
    b-2        8.5 mm   850 mm         whole      648 MPa       916 N    1282 N

    """
  expect ask(options, listing) == printed(0, judgment)
}

test "a broken spring is rebuilt on a spare main leaf" with scenarios {
  options = "--load 400 --height 97.5 --tolerance 2.3 --keep left"
  listing = """
    name,length,thickness,arch,eyes,side
    spare-main,1246,8.5,145,yes,
    b-2,1000,10,100,,right
    main-a,1248,8,148,yes,left
    a-2,900,8,82,,left
    a-3,560,8,34,,left
    """
  sheet = """
    A pair with a span of 1248 mm, for an axle that carries 400 kg parked and 600 kg at full load.

                              Left  Right  Wanted
    Height parked (mm)        95.6   95.3  97.5 +/- 2.3
    Height at full load (mm)  66.5   68.4
    Bounce (Hz)               2.06   2.15  near 1.4
    Peak stress (MPa)          769    780  at most 900
    Touching anywhere (MPa)    769    780  at most 900

    This pair rides noticeably harder than you wanted.

    Left spring, from the top down
    Leaf    Thickness   Length  Off each end  Peak stress  Tip parked  Tip full
    main-a       8 mm  1248 mm         whole      480 MPa
    a-2          8 mm   900 mm         whole      514 MPa      1100 N    1614 N
    a-3          8 mm   560 mm         whole      769 MPa      1242 N    1784 N

    Right spring, from the top down
    Leaf        Thickness   Length  Off each end  Peak stress  Tip parked  Tip full
    spare-main     8.5 mm  1246 mm         whole      545 MPa
    b-2             10 mm   800 mm        100 mm      780 MPa      1262 N    1856 N

    """
  expect ask(options, listing) == printed(0, sheet)
}

test "springs can fail the check by their bounces alone" with scenarios {
  options = "--load 650 --height 70 --bounce 3 --tolerance 8 --stress-limit 950 --check"
  listing = """
    name,length,thickness,arch,eyes,side
    main-a,1400,15,120,yes,left
    helper,800,12,8,,left
    main-b,1400,14.4,128,yes,right
    """
  judgment = """
    These springs fail:
    - bounces differ

    A pair with a span of 1400 mm, for an axle that carries 650 kg parked and 975 kg at full load.

                              Left  Right  Wanted
    Height parked (mm)        69.6   71.1  70 +/- 8
    Height at full load (mm)  46.8   42.6
    Bounce (Hz)               2.22   2.09  near 3
    Peak stress (MPa)          789    899  at most 950
    Touching anywhere (MPa)    751    899  at most 950

    This pair rides noticeably softer than you wanted.

    Left spring, from the top down
    Leaf    Thickness   Length  Off each end  Peak stress  Tip parked  Tip full
    main-a      15 mm  1400 mm         whole      789 MPa
    helper      12 mm   800 mm         whole       62 MPa       clear     211 N

    Right spring, from the top down
    Leaf    Thickness   Length  Off each end  Peak stress  Tip parked  Tip full
    main-b    14.4 mm  1400 mm         whole      899 MPa

    """
  expect ask(options, listing) == printed(1, judgment)
}

test "a stress that's just within the limit is printed with a decimal" with scenarios {
  options = "--load 650 --height 70 --stress-limit 828.7"
  listing = """
    name,length,thickness,arch,eyes,side
    main-a,1400,15,120,yes,left
    main-b,1400,15,120,yes,right
    """
  sheet = """
    A pair with a span of 1400 mm, for an axle that carries 650 kg parked and 975 kg at full load.

                               Left  Right  Wanted
    Height parked (mm)         69.6   69.6  70 +/- 5
    Height at full load (mm)   44.5   44.5
    Bounce (Hz)                2.22   2.22  near 1.4
    Peak stress (MPa)         828.7  828.7  at most 828.7
    Touching anywhere (MPa)   828.7  828.7  at most 828.7

    This pair rides noticeably harder than you wanted.

    Left spring, from the top down
    Leaf    Thickness   Length  Off each end  Peak stress  Tip parked  Tip full
    main-a      15 mm  1400 mm         whole    828.7 MPa

    Right spring, from the top down
    Leaf    Thickness   Length  Off each end  Peak stress  Tip parked  Tip full
    main-b      15 mm  1400 mm         whole    828.7 MPa

    """
  expect ask(options, listing) == printed(0, sheet)
}

test "longer spare main leaves set the span, and no shorter one is tried" with scenarios {
  listing = """
    name,length,thickness,arch,eyes,side
    own-a,1400,15,120,yes,
    own-b,1405,15,122,yes,
    bus-a,1600,17,220,yes,
    bus-b,1600,17,222,yes,
    """
  refused = ask("--load 650 --height 70", listing)
  expect_stopped(refused, 1, "matched")

  sheet = """
    A pair with a span of 1400 mm, for an axle that carries 650 kg parked and 975 kg at full load.

                              Left  Right  Wanted
    Height parked (mm)        69.6   71.1  70 +/- 5
    Height at full load (mm)  44.5   45.6
    Bounce (Hz)               2.22   2.21  near 1.4
    Peak stress (MPa)          829    832  at most 900
    Touching anywhere (MPa)    829    832  at most 900

    This pair rides noticeably harder than you wanted.

    Left spring, from the top down
    Leaf   Thickness   Length  Off each end  Peak stress  Tip parked  Tip full
    own-a      15 mm  1400 mm         whole      829 MPa

    Right spring, from the top down
    Leaf   Thickness   Length  Off each end  Peak stress  Tip parked  Tip full
    own-b      15 mm  1405 mm         whole      832 MPa

    """
  expect ask("--load 650 --height 70 --span 1400", listing) == printed(0, sheet)
}

test "a spring of one leaf can't be corrected by over 30 mm either" with scenarios {
  listing = "name,length,thickness,arch,eyes,side\n"
    + "main-a,1400,15,120,yes,left\nmain-b,1400,15,120,yes,right\n"
  refused = ask("--load 650 --height 70 --check --measured-right 39.5", listing)
  expect_stopped(refused, 2, "over 30 mm")
}
