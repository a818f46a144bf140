// Lists and options that are bad input, and options that are given twice.
import server/scenarios
import ../car
import ../main { ask, both_springs, car_and_spares, expect_stopped, request, stopped, two_leaves }

test "refuses a list that can't be read" with scenarios {
  expect ask(request, two_leaves, file: "x") == stopped(2, "\"x\": no such file or folder")
  expect ask(request, "{two_leaves}c,900,thin,50\n")
    == stopped(2, "line 4: thickness must be from 1 to 50 mm, not \"thin\"")

  latin_1: List<u8> = ['n', 0xf3]
  expect ask(request, latin_1, file: "pile.csv")
    == stopped(2, "the list of leaves has to be saved as UTF-8")
}

test "refuses a list whose ditto marks would hide a leaf" with scenarios {
  listing = """
    name,length,thickness,arch,eyes,note
    main-a,1200,9.5,170,yes,from the Volga
    main-b,1200,10.4,158,yes,"
    spare-c,360,8,3,no,"
    spare-d,200,9.5,6,no,from a truck

    """
  options = "--load 300 --height 116 --tolerance 0.5 --stress-limit 1000"
  expect ask(options, listing) == stopped(
    2,
    "line 3: a quote isn't closed on this line, and a cell can't run over more than one. "
      + `A " typed for "ditto" may be the cause`,
  )
}

test "refuses options that can't be right" with scenarios {
  (options, message) = each(
    ("--height 70", "--load"),
    ("--load 0 --height 70", "must be from 1 to 50000 kg"),
    ("--load nan --height 70", "--load"),
    ("--load 650 --height 70 --full-load 649", "--full-load is less than --load"),
    ("--load 650 --height 70 --span 300 --clamp 300", "has to be longer than the 300 mm clamp"),
    ("--load 650 --height 70 --add 0", "--add needs --keep"),
    ("--load 650 --height 70 --keep left --add 30", "must be from 0 to 29"),
    ("--load 650 --height 70 --check --add 1", "--add needs --keep"),
    ("--load 650 --height 70 --check --keep both", "--check can't be used with --keep"),
    ("--load 650 --height 70 --measured-left 70", "left spring is measured, but neither"),
    ("--load 650 --height 70 --keep right --measured-left 70", "left spring is measured"),
    ("--load 650 --height 70 --keep left --measured-right 70", "right spring is measured"),
    ("--load 650 --height 70 --keep neither", "--keep"),
  )
  refused = ask(options, two_leaves)
  expect_stopped(refused, 2, message)
}

test "an allowance that can't be used is refused by name" with scenarios {
  options = each(
    "--tolerance 2 --keep both --add 1 --allowance 12",
    "--check --allowance 20",
    "--allowance 0",
    "--allowance -5",
    "--allowance 105",
    "--allowance 7.5",
    "--allowance some",
  )
  refused = ask("--load 520 --height 94 {options}", car_and_spares)
  expect refused.exit_code == 2 and refused.stdout == ""
  expect refused.stderr.lines()[0].contains("--allowance")
}

test "--keep can't be given twice" with scenarios {
  keeps = "--keep {each(car.Keep.all).name} --keep {each(car.Keep.all).name}"
  others = each("--add 1", "--check", "--keep=both")
  refused = ask(
    "--load 520 --height 94 {keeps} {others}",
    both_springs + "volga-2,700,7,62,,\nvolga-3,610,6.5,46,,\n",
  )
  expect refused.exit_code == 2 and refused.stdout == ""
  expect refused.stderr.lines()[0].contains("--keep both")
}

test "any other option's last value wins" with scenarios {
  expect ask("--load 900 {request}", two_leaves) == ask(request, two_leaves)
}

test "the help doesn't say that --keep can be repeated" with scenarios {
  help = ask("--help", "")
  expect help.exit_code == 0 and help.stdout.contains("(one of left, right, both)\n")
}
