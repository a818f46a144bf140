// The first cuts that --allowance adds to a sheet.
import server/scenarios
import ../main { ask, both_springs, car_and_spares, printed }

test "first cuts follow the sheet" with scenarios {
  options = "--load 400 --height 94 --tolerance 0.3 --max-leaves 2 --allowance 30"
  listing = """
    name,length,thickness,arch,eyes,side
    main-a,1200,9,160,yes,
    main-b,1200,9,156,yes,
    volga-2,980,9,102,,
    uaz-2,940,9,107,,
    """
  sheet = """
    A pair with a span of 1200 mm, for an axle that carries 400 kg parked and 600 kg at full load.

                              Left  Right  Wanted
    Height parked (mm)        94.0   94.0  94 +/- 0.3
    Height at full load (mm)  61.6   61.6
    Bounce (Hz)               1.96   1.96  near 1.4
    Peak stress (MPa)          872    888  at most 900
    Touching anywhere (MPa)    872    888  at most 900

    This pair rides noticeably harder than you wanted.

    Left spring, from the top down
    Leaf     Thickness   Length  Off each end  Peak stress  Tip parked  Tip full
    main-a        9 mm  1200 mm         whole      872 MPa
    volga-2       9 mm   400 mm        290 mm      790 MPa      2329 N    3555 N

    Right spring, from the top down
    Leaf    Thickness   Length  Off each end  Peak stress  Tip parked  Tip full
    main-b       9 mm  1200 mm         whole      872 MPa
    uaz-2        9 mm   400 mm        270 mm      888 MPa      2771 N    3997 N

    First cuts, to try on the car
    Leaf     Side   Length  Off each end
    volga-2  left   430 mm        275 mm
    uaz-2    right  430 mm        255 mm
    Parked on these: left 95.6 mm, right 96.0 mm.
    Don't cut these longer, or trim a spring only part of the way. Either can overstress it.

    """
  expect ask(options, listing) == printed(0, sheet)
}

test "first cuts' heights are corrected" with scenarios {
  options = "--load 520 --height 92 --tolerance 0.5 --keep both --add 1 "
    + "--measured-left 79 --measured-right 82 --allowance 20"
  listing = both_springs + "volga-2,720,7,58,,\nuaz-3,740,7,62,,\n"
  sheet = """
    A pair with a span of 1250 mm, for an axle that carries 520 kg parked and 780 kg at full load.

                              Left  Right  Wanted
    Height parked (mm)        91.8   92.3  92 +/- 0.5
    Height at full load (mm)  59.4   58.9
    Correction (mm)           -5.8    3.9
    Bounce (Hz)               1.96   1.93  near 1.4
    Peak stress (MPa)          821    797  at most 900
    Touching anywhere (MPa)    821    798  at most 900

    This pair rides noticeably harder than you wanted.

    Left spring, from the top down
    Leaf    Thickness   Length  Off each end  Peak stress  Tip parked  Tip full
    main-a       8 mm  1250 mm         whole      627 MPa
    a-2          8 mm   900 mm         whole      507 MPa      1560 N    2300 N
    uaz-3        7 mm   665 mm       37.5 mm      579 MPa      1646 N    2386 N
    a-3          8 mm   560 mm         whole      821 MPa      1308 N    1903 N

    Right spring, from the top down
    Leaf     Thickness   Length  Off each end  Peak stress  Tip parked  Tip full
    main-b        8 mm  1248 mm         whole      624 MPa
    b-2           8 mm   900 mm         whole      667 MPa      1537 N    2260 N
    volga-2       7 mm   585 mm       67.5 mm      683 MPa      2013 N    2904 N
    b-3           8 mm   560 mm         whole      797 MPa      1272 N    1849 N

    First cuts, to try on the car
    Leaf     Side   Length  Off each end
    uaz-3    left   685 mm       27.5 mm
    volga-2  right  605 mm       57.5 mm
    Parked on these: left 92.3 mm, right 93.2 mm.
    Don't cut these longer, or trim a spring only part of the way. Either can overstress it.

    """
  expect ask(options, listing) == printed(0, sheet)
}

test "a first cut leaves a leaf whole if it has too little to spare" with scenarios {
  options = "--load 520 --height 92 --tolerance 0.3 --keep both --add 1 "
    + "--measured-left 79 --measured-right 82 --allowance 45"
  listing = both_springs + "volga-2,731,6.5,63,,\nuaz-3,696,6.5,61,,\n"
  sheet = """
    A pair with a span of 1250 mm, for an axle that carries 520 kg parked and 780 kg at full load.

                              Left  Right  Wanted
    Height parked (mm)        91.8   92.1  92 +/- 0.3
    Height at full load (mm)  58.5   58.2
    Correction (mm)           -5.8    3.9
    Bounce (Hz)               1.93   1.91  near 1.4
    Peak stress (MPa)          835    830  at most 900
    Touching anywhere (MPa)    835    830  at most 900

    This pair rides noticeably harder than you wanted.

    Left spring, from the top down
    Leaf    Thickness   Length  Off each end  Peak stress  Tip parked  Tip full
    main-a       8 mm  1250 mm         whole      627 MPa
    a-2          8 mm   900 mm         whole      504 MPa      1560 N    2289 N
    uaz-3      6.5 mm   665 mm       15.5 mm      618 MPa      1645 N    2347 N
    a-3          8 mm   560 mm         whole      835 MPa      1322 N    1936 N

    Right spring, from the top down
    Leaf     Thickness   Length  Off each end  Peak stress  Tip parked  Tip full
    main-b        8 mm  1248 mm         whole      624 MPa
    b-2           8 mm   900 mm         whole      633 MPa      1534 N    2252 N
    volga-2     6.5 mm   600 mm       65.5 mm      673 MPa      1896 N    2719 N
    b-3           8 mm   560 mm         whole      830 MPa      1319 N    1925 N

    First cuts, to try on the car
    Leaf     Side   Length  Off each end
    uaz-3    left   696 mm         whole
    volga-2  right  645 mm         43 mm
    Parked on these: left 92.4 mm, right 93.6 mm.
    Don't cut these longer, or trim a spring only part of the way. Either can overstress it.

    """
  expect ask(options, listing) == printed(0, sheet)
}

test "the least allowance is 5 mm" with scenarios {
  options = "--load 520 --height 94 --tolerance 0.4 --keep both --add 1 "
    + "--measured-left 79 --measured-right 82 --allowance 5"
  listing = both_springs + "volga-2,703,7.5,61,,\nuaz-3,773,7.5,76,,\n"
  sheet = """
    A pair with a span of 1250 mm, for an axle that carries 520 kg parked and 780 kg at full load.

                              Left  Right  Wanted
    Height parked (mm)        93.7   94.1  94 +/- 0.4
    Height at full load (mm)  61.1   60.7
    Correction (mm)           -5.8    3.9
    Bounce (Hz)               1.95   1.93  near 1.4
    Peak stress (MPa)          775    848  at most 900
    Touching anywhere (MPa)    776    854  at most 900

    This pair rides noticeably harder than you wanted.

    Left spring, from the top down
    Leaf    Thickness   Length  Off each end  Peak stress  Tip parked  Tip full
    main-a       8 mm  1250 mm         whole      627 MPa
    a-2          8 mm   900 mm         whole      653 MPa      1584 N    2321 N
    uaz-3      7.5 mm   600 mm       86.5 mm      775 MPa      2131 N    3033 N
    a-3          8 mm   560 mm         whole      741 MPa      1159 N    1719 N

    Right spring, from the top down
    Leaf     Thickness   Length  Off each end  Peak stress  Tip parked  Tip full
    main-b        8 mm  1248 mm         whole      624 MPa
    b-2           8 mm   900 mm         whole      728 MPa      1559 N    2283 N
    b-3           8 mm   560 mm         whole      678 MPa      2318 N    3301 N
    volga-2     7.5 mm   510 mm       96.5 mm      848 MPa      1413 N    1938 N

    First cuts, to try on the car
    Leaf     Side   Length  Off each end
    uaz-3    left   605 mm         84 mm
    volga-2  right  515 mm         94 mm
    Parked on these: left 94.0 mm, right 94.1 mm.
    Don't cut these longer, or trim a spring only part of the way. Either can overstress it.

    """
  expect ask(options, listing) == printed(0, sheet)
}

test "a side that has no first cuts still gets its height" with scenarios {
  // The test "each kept spring gains a leaf" has this sheet.
  options = "--load 520 --height 94 --tolerance 2 --keep both --add 1"
  sheet = ask(options, car_and_spares).stdout
  list = """
    First cuts, to try on the car
    Leaf     Side   Length  Off each end
    volga-2  right  660 mm         whole
    Parked on these: left 94.0 mm, right 97.6 mm.
    Don't cut these longer, or trim a spring only part of the way. Either can overstress it.

    """
  expect ask("{options} --allowance 100", car_and_spares) == printed(0, "{sheet}\n{list}")
}

test "top leaves need no first cut" with scenarios {
  options = "--load 300 --height 120 --span 1200 --allowance 20"
  listing = """
    name,length,thickness,arch,eyes,side
    truck-1,1260,11,172,,
    truck-2,1230,11,165,,
    """
  sheet = """
    A pair with a span of 1200 mm, for an axle that carries 300 kg parked and 450 kg at full load.

                               Left  Right  Wanted
    Height parked (mm)        120.3  121.3  120 +/- 5
    Height at full load (mm)  102.5  103.5
    Bounce (Hz)                2.64   2.64  near 1.4
    Peak stress (MPa)           602    602  at most 900
    Touching anywhere (MPa)     602    602  at most 900

    This pair rides noticeably harder than you wanted.

    Left spring, from the top down
    Leaf     Thickness   Length  Off each end  Peak stress  Tip parked  Tip full
    truck-1      11 mm  1200 mm         30 mm      602 MPa

    Right spring, from the top down
    Leaf     Thickness   Length  Off each end  Peak stress  Tip parked  Tip full
    truck-2      11 mm  1200 mm         15 mm      602 MPa

    Nothing needs a first cut.

    """
  expect ask(options, listing) == printed(0, sheet)
}

test "a spring that can't bear the allowance keeps its rows, and holds back nothing else"
    with scenarios {
  options = "--load 490 --height 82"
  listing = "name,length,thickness,arch,eyes\nmain-a,1200,7,176,yes\nmain-b,1200,7,181,yes\n"
    + "s0,1005,7.5,132,\ns1,1294,6,180,\ns2,1294,6.5,236,\n"
    + "s3,1082,8,154,\ns4,638,7,29,\ns5,1094,7,127,\n"
  answer = ask("{options} --allowance 5", listing)
  expect answer.exit_code == 0 and answer.stdout.starts_with(ask(options, listing).stdout)
  expect answer.stdout.contains("""
    s0         7.5 mm   815 mm         95 mm      900 MPa      1334 N    2030 N
    s4           7 mm   400 mm        119 mm      745 MPa      1067 N    2028 N

    First cuts, to try on the car
    Leaf  Side   Length  Off each end
    s2    left   855 mm      219.5 mm
    s5    left   550 mm        272 mm
    s1    left   230 mm        532 mm
    s0    right  815 mm         95 mm
    s4    right  400 mm        119 mm
    """)
}

test "an allowance changes no refusal" with scenarios {
  options = each("--load 520 --height 80 --keep right", "--load 400 --height 97 --keep both")
  refused = ask(options, car_and_spares)
  expect refused.exit_code == 1 and ask("{options} --allowance 20", car_and_spares) == refused
}
