// Judging the car's springs by --check.
import server/scenarios
import ../main { ask, car_and_spares, printed }

test "springs that pass the check get the sheet that keeping them would" with scenarios {
  options = "--load 400 --height 104 --tolerance 10"
  sheet = ask("{options} --keep both", car_and_spares).stdout
  expect ask("{options} --check", car_and_spares) == printed(0, "These springs pass.\n\n{sheet}")
}

test "a check reads decimal commas, and goes by the full load, clamp and width" with scenarios {
  options = "--load 400 --full-load 560 --height 95 --clamp 120 --width 60 --check"
  listing = """
    name;length;thickness;arch;width;eyes;side
    main-a;1250;8,5;150;57;yes;left
    a-2;850;8,5;72;;;left
    main-b;1250;8,5;151,5;57;yes;right
    b-2;850;8,5;70;;;right
    """
  judgment = """
    These springs pass.

    A pair with a span of 1250 mm, for an axle that carries 400 kg parked and 560 kg at full load.

                              Left  Right  Wanted
    Height parked (mm)        98.7   98.4  95 +/- 5
    Height at full load (mm)  77.5   77.1
    Bounce (Hz)               2.16   2.16  near 1.4
    Peak stress (MPa)          667    648  at most 900
    Touching anywhere (MPa)    667    648  at most 900

    This pair rides noticeably harder than you wanted.

    Left spring, from the top down
    Leaf    Thickness   Length  Off each end  Peak stress  Tip parked  Tip full
    main-a     8.5 mm  1250 mm         whole      428 MPa
    a-2        8.5 mm   850 mm         whole      667 MPa       953 N    1320 N

    Right spring, from the top down
    Leaf    Thickness   Length  Off each end  Peak stress  Tip parked  Tip full
    main-b     8.5 mm  1250 mm         whole      448 MPa
    b-2        8.5 mm   850 mm         whole      648 MPa       916 N    1282 N

    """
  expect ask(options, listing) == printed(0, judgment)
}

test "springs that fail the check get their faults and their figures" with scenarios {
  answer = ask("--load 520 --height 85 --check", car_and_spares)
  judgment = """
    These springs fail:
    - left is overstressed
    - right is overstressed
    - right is too low
    - parked heights differ
    - full-load heights differ

    A pair with a span of 1250 mm, for an axle that carries 520 kg parked and 780 kg at full load.

                              Left  Right  Wanted
    Height parked (mm)        84.8   78.1  85 +/- 5
    Height at full load (mm)  46.7   40.2
    Bounce (Hz)               1.81   1.81  near 1.4
    Peak stress (MPa)          974    980  at most 900
    Touching anywhere (MPa)    974    980  at most 900

    This pair rides noticeably harder than you wanted.

    Left spring, from the top down
    Leaf    Thickness   Length  Off each end  Peak stress  Tip parked  Tip full
    main-a       8 mm  1250 mm         whole      627 MPa
    a-2          8 mm   900 mm         whole      660 MPa      1401 N    2070 N
    a-3          8 mm   560 mm         whole      974 MPa      1553 N    2259 N

    Right spring, from the top down
    Leaf    Thickness   Length  Off each end  Peak stress  Tip parked  Tip full
    main-b       8 mm  1248 mm         whole      624 MPa
    b-2          8 mm   900 mm         whole      662 MPa      1408 N    2076 N
    b-3          8 mm   560 mm         whole      980 MPa      1567 N    2271 N

    """
  expect answer == printed(1, judgment)
}

test "springs can fail the check by their bounces alone" with scenarios {
  options = "--load 650 --height 70 --bounce 3 --tolerance 8 --stress-limit 950 --check"
  listing = """
    name,length,thickness,arch,eyes,side
    main-a,1400,15,120,yes,left
    helper,800,12,8,,left
    main-b,1400,14.4,128,yes,right
    """
  judgment = """
    These springs fail:
    - bounces differ

    A pair with a span of 1400 mm, for an axle that carries 650 kg parked and 975 kg at full load.

                              Left  Right  Wanted
    Height parked (mm)        69.6   71.1  70 +/- 8
    Height at full load (mm)  46.8   42.6
    Bounce (Hz)               2.22   2.09  near 3
    Peak stress (MPa)          789    899  at most 950
    Touching anywhere (MPa)    751    899  at most 950

    This pair rides noticeably softer than you wanted.

    Left spring, from the top down
    Leaf    Thickness   Length  Off each end  Peak stress  Tip parked  Tip full
    main-a      15 mm  1400 mm         whole      789 MPa
    helper      12 mm   800 mm         whole       62 MPa       clear     211 N

    Right spring, from the top down
    Leaf    Thickness   Length  Off each end  Peak stress  Tip parked  Tip full
    main-b    14.4 mm  1400 mm         whole      899 MPa

    """
  expect ask(options, listing) == printed(1, judgment)
}
