// Keeping the car's springs by --keep, and adding leaves to them by --add.
import server/scenarios
import ../main {
  ask, both_springs, car_and_spares, expect_stopped, printed, right_spring, stopped, two_leaves,
}

test "one spring is kept, and the other is built to match it" with scenarios {
  listing = right_spring + "main-a,1250,8.5,145,yes,left\na-2,1000,10,100,,left\n"
  answer = ask("--load 400 --height 97 --tolerance 2 --keep right", listing)
  sheet = """
    A pair with a span of 1248 mm, for an axle that carries 400 kg parked and 600 kg at full load.

                              Left  Right  Wanted
    Height parked (mm)        95.2   95.6  97 +/- 2
    Height at full load (mm)  68.1   66.5
    Bounce (Hz)               2.14   2.06  near 1.4
    Peak stress (MPa)          784    769  at most 900
    Touching anywhere (MPa)    784    769  at most 900

    This pair rides noticeably harder than you wanted.

    Left spring, from the top down
    Leaf    Thickness   Length  Off each end  Peak stress  Tip parked  Tip full
    main-a     8.5 mm  1250 mm         whole      544 MPa
    a-2         10 mm   805 mm       97.5 mm      784 MPa      1263 N    1854 N

    Right spring, from the top down
    Leaf    Thickness   Length  Off each end  Peak stress  Tip parked  Tip full
    main-b       8 mm  1248 mm         whole      480 MPa
    b-2          8 mm   900 mm         whole      514 MPa      1100 N    1614 N
    b-3          8 mm   560 mm         whole      769 MPa      1242 N    1784 N

    """
  expect answer == printed(0, sheet)
}

test "a broken spring is rebuilt on a spare main leaf" with scenarios {
  options = "--load 400 --height 97.5 --tolerance 2.3 --keep left"
  listing = """
    name,length,thickness,arch,eyes,side
    spare-main,1246,8.5,145,yes,
    b-2,1000,10,100,,right
    main-a,1248,8,148,yes,left
    a-2,900,8,82,,left
    a-3,560,8,34,,left
    """
  sheet = """
    A pair with a span of 1248 mm, for an axle that carries 400 kg parked and 600 kg at full load.

                              Left  Right  Wanted
    Height parked (mm)        95.6   95.3  97.5 +/- 2.3
    Height at full load (mm)  66.5   68.4
    Bounce (Hz)               2.06   2.15  near 1.4
    Peak stress (MPa)          769    780  at most 900
    Touching anywhere (MPa)    769    780  at most 900

    This pair rides noticeably harder than you wanted.

    Left spring, from the top down
    Leaf    Thickness   Length  Off each end  Peak stress  Tip parked  Tip full
    main-a       8 mm  1248 mm         whole      480 MPa
    a-2          8 mm   900 mm         whole      514 MPa      1100 N    1614 N
    a-3          8 mm   560 mm         whole      769 MPa      1242 N    1784 N

    Right spring, from the top down
    Leaf        Thickness   Length  Off each end  Peak stress  Tip parked  Tip full
    spare-main     8.5 mm  1246 mm         whole      545 MPa
    b-2             10 mm   800 mm        100 mm      780 MPa      1262 N    1856 N

    """
  expect ask(options, listing) == printed(0, sheet)
}

test "each kept spring gains a leaf" with scenarios {
  answer = ask("--load 520 --height 94 --tolerance 2 --keep both --add 1", car_and_spares)
  sheet = """
    A pair with a span of 1250 mm, for an axle that carries 520 kg parked and 780 kg at full load.

                              Left  Right  Wanted
    Height parked (mm)        94.0   95.9  94 +/- 2
    Height at full load (mm)  62.1   63.1
    Bounce (Hz)               1.97   1.95  near 1.4
    Peak stress (MPa)          831    898  at most 900
    Touching anywhere (MPa)    831    898  at most 900

    This pair rides noticeably harder than you wanted.

    Left spring, from the top down
    Leaf     Thickness   Length  Off each end  Peak stress  Tip parked  Tip full
    main-a        8 mm  1250 mm         whole      627 MPa
    a-2           8 mm   900 mm         whole      551 MPa      1515 N    2261 N
    volga-3     7.5 mm   640 mm         whole      456 MPa      1609 N    2432 N
    a-3           8 mm   560 mm         whole      831 MPa      1358 N    1927 N

    Right spring, from the top down
    Leaf     Thickness   Length  Off each end  Peak stress  Tip parked  Tip full
    main-b        8 mm  1248 mm         whole      624 MPa
    b-2           8 mm   900 mm         whole      609 MPa      1630 N    2362 N
    volga-2       7 mm   625 mm       17.5 mm      898 MPa      2124 N    2935 N
    b-3           8 mm   560 mm         whole      757 MPa      1166 N    1755 N

    """
  expect answer == printed(0, sheet)
}

test "kept springs that already pass gain nothing" with scenarios {
  answer =
    ask("--load 400 --height 104 --tolerance 10 --bounce 2.2 --keep both --add 2", car_and_spares)
  sheet = """
    A pair with a span of 1250 mm, for an axle that carries 400 kg parked and 600 kg at full load.

                               Left  Right  Wanted
    Height parked (mm)        102.4   95.6  104 +/- 10
    Height at full load (mm)   73.1   66.5
    Bounce (Hz)                2.06   2.06  near 2.2
    Peak stress (MPa)           763    769  at most 900
    Touching anywhere (MPa)     763    769  at most 900

    Left spring, from the top down
    Leaf    Thickness   Length  Off each end  Peak stress  Tip parked  Tip full
    main-a       8 mm  1250 mm         whole      483 MPa
    a-2          8 mm   900 mm         whole      512 MPa      1092 N    1607 N
    a-3          8 mm   560 mm         whole      763 MPa      1228 N    1770 N

    Right spring, from the top down
    Leaf    Thickness   Length  Off each end  Peak stress  Tip parked  Tip full
    main-b       8 mm  1248 mm         whole      480 MPa
    b-2          8 mm   900 mm         whole      514 MPa      1100 N    1614 N
    b-3          8 mm   560 mm         whole      769 MPa      1242 N    1784 N

    """
  expect answer == printed(0, sheet)
}

test "a kept spring that's overstressed is refused by its side" with scenarios {
  expect ask("--load 520 --height 80 --keep right", car_and_spares)
    == stopped(1, "the right spring reaches 980 MPa")
  expect ask("--load 520 --height 80 --keep both --add 0", car_and_spares)
    == stopped(1, "the left spring reaches 975 MPa")
}

test "a refusal gives the car's left side first" with scenarios {
  expect ask("--load 400 --height 97 --keep both", car_and_spares).stderr == """
    leafspring: no safe, matched pair was found that stands at 97 +/- 5 mm.
    The nearest safe pair has
      one side at 102.4 mm parked, 73.1 mm at full load and 2.06 Hz
      the other at 95.6 mm parked, 66.5 mm at full load and 2.06 Hz

    """
}

test "a kept spring that's missing or doesn't fit is bad input" with scenarios {
  tied = car_and_spares.replace("a-3,560", "a-3,900")
  (options, listing, message) = each(
    ("--keep left", tied[..], "left spring has two leaves of the same length"),
    ("--keep left", right_spring, "left spring has no leaves"),
    ("--keep both", right_spring, "left spring has no leaves"),
    ("--check", right_spring, "left spring has no leaves"),
    ("--check", tied[..], "left spring has two leaves of the same length"),
    ("--keep both", two_leaves, "left spring has no leaves"),
    ("--keep right", two_leaves, "right spring has no leaves"),
    ("--keep both --span 1259", both_springs, "right spring has a top leaf that isn't within"),
    ("--keep right --max-leaves 2", both_springs, "right spring has 3 leaves"),
    (
      "--keep left --clamp 300",
      "name,length,thickness,arch,side\na,300,8,9,left",
      "left spring has a top leaf that's no longer",
    ),
  )
  refused = ask("--load 400 --height 100 {options}", listing)
  expect_stopped(refused, 2, message)
}

test "a spring that isn't kept needn't fit" with scenarios {
  tied = car_and_spares.replace("a-3,560", "a-3,900")
  expect ask("--load 400 --height 100 --keep right", tied).exit_code == 0
}
