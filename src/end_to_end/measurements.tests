// Correcting heights by --measured-left and --measured-right, and the warning about the load.
import server/scenarios
import ../main { ask, both_springs, car_and_spares, expect_stopped, printed, stopped }

test "a check goes by a measured height" with scenarios {
  answer = ask("--load 400 --height 97 --check --measured-left 98", car_and_spares)
  judgment = """
    These springs pass.

    A pair with a span of 1250 mm, for an axle that carries 400 kg parked and 600 kg at full load.

                              Left  Right  Wanted
    Height parked (mm)        98.0   95.6  97 +/- 5
    Height at full load (mm)  68.7   66.5
    Correction (mm)           -4.4    0.0
    Bounce (Hz)               2.06   2.06  near 1.4
    Peak stress (MPa)          763    769  at most 900
    Touching anywhere (MPa)    763    769  at most 900

    This pair rides noticeably harder than you wanted.

    Left spring, from the top down
    Leaf    Thickness   Length  Off each end  Peak stress  Tip parked  Tip full
    main-a       8 mm  1250 mm         whole      483 MPa
    a-2          8 mm   900 mm         whole      512 MPa      1092 N    1607 N
    a-3          8 mm   560 mm         whole      763 MPa      1228 N    1770 N

    Right spring, from the top down
    Leaf    Thickness   Length  Off each end  Peak stress  Tip parked  Tip full
    main-b       8 mm  1248 mm         whole      480 MPa
    b-2          8 mm   900 mm         whole      514 MPa      1100 N    1614 N
    b-3          8 mm   560 mm         whole      769 MPa      1242 N    1784 N

    """
  expect answer == printed(0, judgment)
}

test "the corrections still count once leaves are added" with scenarios {
  options = "--load 520 --height 94 --tolerance 1 --keep both --add 1 "
    + "--measured-left 79 --measured-right 82"
  answer = ask(options, both_springs + "volga-2,700,7,62,,\nvolga-3,610,6.5,46,,\n")
  sheet = """
    A pair with a span of 1250 mm, for an axle that carries 520 kg parked and 780 kg at full load.

                              Left  Right  Wanted
    Height parked (mm)        93.1   93.2  94 +/- 1
    Height at full load (mm)  60.3   59.5
    Correction (mm)           -5.8    3.9
    Bounce (Hz)               1.95   1.92  near 1.4
    Peak stress (MPa)          796    827  at most 900
    Touching anywhere (MPa)    796    827  at most 900

    This pair rides noticeably harder than you wanted.

    Left spring, from the top down
    Leaf     Thickness   Length  Off each end  Peak stress  Tip parked  Tip full
    main-a        8 mm  1250 mm         whole      627 MPa
    a-2           8 mm   900 mm         whole      574 MPa      1576 N    2311 N
    volga-2       7 mm   635 mm       32.5 mm      704 MPa      1867 N    2661 N
    a-3           8 mm   560 mm         whole      796 MPa      1254 N    1846 N

    Right spring, from the top down
    Leaf     Thickness   Length  Off each end  Peak stress  Tip parked  Tip full
    main-b        8 mm  1248 mm         whole      624 MPa
    b-2           8 mm   900 mm         whole      616 MPa      1548 N    2267 N
    volga-3     6.5 mm   610 mm         whole      698 MPa      1890 N    2693 N
    b-3           8 mm   560 mm         whole      827 MPa      1309 N    1917 N

    """
  expect answer == printed(0, sheet)
}

test "a refusal gives corrected heights, and stresses that aren't" with scenarios {
  expect ask("--load 400 --height 97 --keep both --measured-right 90", car_and_spares).stderr
    .contains("the other at 90.0 mm parked, 60.9 mm at full load and 2.06 Hz")
  expect ask("--load 520 --height 100 --keep right --measured-right 100", car_and_spares)
    == stopped(1, "the right spring reaches 980 MPa")
}

test "a correction that rounds to nothing has no sign" with scenarios {
  // By hand, each stands at 69.643 mm.
  listing = "name,length,thickness,arch,side\na,1400,15,120,left\nb,1400,15,120,right\n"
  answer = ask("--load 650 --height 70 --check --measured-right 69.6", listing)
  expect answer.stdout.contains("Correction (mm)            0.0    0.0\n")
}

test "a correction of over 30 mm is bad input" with scenarios {
  // The right spring stands at 95.6 mm in the model.
  options = "--load 400 --height 97 {each("--check", "--keep both")} --measured-right"
  (within, beyond) = each((65.7, 65.5), (125.5, 125.7))
  expect ask("{options} {within}", car_and_spares).exit_code == 1
  expect ask("{options} {beyond}", car_and_spares) == stopped(
    2,
    "the right spring measures {beyond} mm, but stands at 95.6 mm in the model. "
      + "That's a correction of over 30 mm, so the load or a measurement must be wrong",
  )
}

test "a spring of one leaf can't be corrected by over 30 mm either" with scenarios {
  listing = "name,length,thickness,arch,eyes,side\n"
    + "main-a,1400,15,120,yes,left\nmain-b,1400,15,120,yes,right\n"
  refused = ask("--load 650 --height 70 --check --measured-right 39.5", listing)
  expect_stopped(refused, 2, "over 30 mm")
}

test "measurements that are exactly at the tolerance are within it" with scenarios {
  // Each difference is a little over 5 in binary. The springs are alike, so they differ by as much
  // at full load.
  listing = "name,length,thickness,arch,side\na,1400,15,120,left\nb,1400,15,120,right\n"
  (low, high) = each(("60.4", "65.4"), ("59.9", "64.9"))
  options = "--load 650 --height {each(low, high)} {each("--check", "--keep both")} "
    + "--measured-left {low} --measured-right {high}"
  answer = ask(options, listing)
  expect answer.exit_code == 0 and answer.stdout.contains(" {low}   {high} ")
  expect ask("{options}000001", listing).exit_code == 1
}

test "springs that pass get a warning if both stand too low for the load" with scenarios {
  answer =
    ask("--load 380 --height 80 --check --measured-left 79 --measured-right 82", car_and_spares)
  judgment = """
    These springs pass.

    A pair with a span of 1250 mm, for an axle that carries 380 kg parked and 570 kg at full load.

                               Left  Right  Wanted
    Height parked (mm)         79.0   82.0  80 +/- 5
    Height at full load (mm)   51.2   54.3
    Correction (mm)           -26.3  -16.5
    Bounce (Hz)                2.11   2.12  near 1.4
    Peak stress (MPa)           728    734  at most 900
    Touching anywhere (MPa)     728    734  at most 900

    The car stands lower than this load explains. If it's heavier, the stresses are higher.

    This pair rides noticeably harder than you wanted.

    Left spring, from the top down
    Leaf    Thickness   Length  Off each end  Peak stress  Tip parked  Tip full
    main-a       8 mm  1250 mm         whole      459 MPa
    a-2          8 mm   900 mm         whole      488 MPa      1040 N    1529 N
    a-3          8 mm   560 mm         whole      728 MPa      1173 N    1689 N

    Right spring, from the top down
    Leaf    Thickness   Length  Off each end  Peak stress  Tip parked  Tip full
    main-b       8 mm  1248 mm         whole      456 MPa
    b-2          8 mm   900 mm         whole      490 MPa      1049 N    1537 N
    b-3          8 mm   560 mm         whole      734 MPa      1188 N    1703 N

    """
  expect answer == printed(0, judgment)
}

test "one low side gets no warning if the other was measured too" with scenarios {
  answer =
    ask("--load 470 --height 80 --check --measured-left 79 --measured-right 82", car_and_spares)
  judgment = """
    These springs pass.

    A pair with a span of 1250 mm, for an axle that carries 470 kg parked and 705 kg at full load.

                               Left  Right  Wanted
    Height parked (mm)         79.0   82.0  80 +/- 5
    Height at full load (mm)   44.6   47.8
    Correction (mm)           -13.1   -3.4
    Bounce (Hz)                1.90   1.90  near 1.4
    Peak stress (MPa)           886    892  at most 900
    Touching anywhere (MPa)     886    892  at most 900

    This pair rides noticeably harder than you wanted.

    Left spring, from the top down
    Leaf    Thickness   Length  Off each end  Peak stress  Tip parked  Tip full
    main-a       8 mm  1250 mm         whole      567 MPa
    a-2          8 mm   900 mm         whole      598 MPa      1272 N    1877 N
    a-3          8 mm   560 mm         whole      886 MPa      1418 N    2055 N

    Right spring, from the top down
    Leaf    Thickness   Length  Off each end  Peak stress  Tip parked  Tip full
    main-b       8 mm  1248 mm         whole      564 MPa
    b-2          8 mm   900 mm         whole      600 MPa      1280 N    1884 N
    b-3          8 mm   560 mm         whole      892 MPa      1432 N    2068 N

    """
  expect answer == printed(0, judgment)
}

test "one low side gets the warning if it's the only one measured" with scenarios {
  answer = ask("--load 470 --height 80 --check --measured-left 79", car_and_spares)
  judgment = """
    These springs fail:
    - right is too high
    - parked heights differ
    - full-load heights differ

    A pair with a span of 1250 mm, for an axle that carries 470 kg parked and 705 kg at full load.

                               Left  Right  Wanted
    Height parked (mm)         79.0   85.4  80 +/- 5
    Height at full load (mm)   44.6   51.2
    Correction (mm)           -13.1    0.0
    Bounce (Hz)                1.90   1.90  near 1.4
    Peak stress (MPa)           886    892  at most 900
    Touching anywhere (MPa)     886    892  at most 900

    The car stands lower than this load explains. If it's heavier, the stresses are higher.

    This pair rides noticeably harder than you wanted.

    Left spring, from the top down
    Leaf    Thickness   Length  Off each end  Peak stress  Tip parked  Tip full
    main-a       8 mm  1250 mm         whole      567 MPa
    a-2          8 mm   900 mm         whole      598 MPa      1272 N    1877 N
    a-3          8 mm   560 mm         whole      886 MPa      1418 N    2055 N

    Right spring, from the top down
    Leaf    Thickness   Length  Off each end  Peak stress  Tip parked  Tip full
    main-b       8 mm  1248 mm         whole      564 MPa
    b-2          8 mm   900 mm         whole      600 MPa      1280 N    1884 N
    b-3          8 mm   560 mm         whole      892 MPa      1432 N    2068 N

    """
  expect answer == printed(1, judgment)
}

test "a sheet can have both warnings" with scenarios {
  options = "--load 520 --height 77 --tolerance 0.5 --keep both --add 1 "
    + "--measured-left 64 --measured-right 67 --allowance 20"
  listing = both_springs + "volga-2,720,7,58,,\nuaz-3,740,7,62,,\n"
  sheet = """
    A pair with a span of 1250 mm, for an axle that carries 520 kg parked and 780 kg at full load.

                               Left  Right  Wanted
    Height parked (mm)         76.8   77.3  77 +/- 0.5
    Height at full load (mm)   44.4   43.9
    Correction (mm)           -20.8  -11.1
    Bounce (Hz)                1.96   1.93  near 1.4
    Peak stress (MPa)           821    797  at most 900
    Touching anywhere (MPa)     821    798  at most 900

    The car stands lower than this load explains. If it's heavier, the stresses are higher.

    This pair rides noticeably harder than you wanted.

    Left spring, from the top down
    Leaf    Thickness   Length  Off each end  Peak stress  Tip parked  Tip full
    main-a       8 mm  1250 mm         whole      627 MPa
    a-2          8 mm   900 mm         whole      507 MPa      1560 N    2300 N
    uaz-3        7 mm   665 mm       37.5 mm      579 MPa      1646 N    2386 N
    a-3          8 mm   560 mm         whole      821 MPa      1308 N    1903 N

    Right spring, from the top down
    Leaf     Thickness   Length  Off each end  Peak stress  Tip parked  Tip full
    main-b        8 mm  1248 mm         whole      624 MPa
    b-2           8 mm   900 mm         whole      667 MPa      1537 N    2260 N
    volga-2       7 mm   585 mm       67.5 mm      683 MPa      2013 N    2904 N
    b-3           8 mm   560 mm         whole      797 MPa      1272 N    1849 N

    First cuts, to try on the car
    Leaf     Side   Length  Off each end
    uaz-3    left   685 mm       27.5 mm
    volga-2  right  605 mm       57.5 mm
    Parked on these: left 77.3 mm, right 78.2 mm.
    Don't cut these longer, or trim a spring only part of the way. Either can overstress it.

    """
  expect ask(options, listing) == printed(0, sheet)
}
