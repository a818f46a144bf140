// Which pair is offered from a pile, and what its sheet says.
import random
import server/scenarios
import ../main { ask, expect_stopped, mains_and_spares, printed, request, two_leaves }

const close_request = "--load 300 --height 116 --tolerance 0.5"

test "by itself, the side column changes no answer" with scenarios {
  sided =
    "name,length,thickness,arch,side\na,1400,15,120,right\nb,1400,15,120,{each("left", "right")}\n"
  expect ask(request, sided) == ask(request, two_leaves)
}

test "each option reaches the model" with scenarios {
  // By hand: 1961 N on each end, 500 mm from the clamp, with I = 16875 and Z = 2250. The arch is
  // 88.2 mm once it's cut, and it sags 23.5 mm, or twice that at full load.
  options = "--load 800 --full-load 1600 --height 50 --tolerance 20 --span 1200 --clamp 200 "
    + "--width 60 --stress-limit 880 --bounce 3 --max-leaves 1"
  sheet = ask(options, "{two_leaves}c,900,10,50\nd,900,10,50\n").stdout
  expect sheet.contains("""
    Height parked (mm)        64.7   64.7  50 +/- 20
    Height at full load (mm)  41.1   41.1
    Bounce (Hz)               3.25   3.25  near 3
    Peak stress (MPa)          872    872  at most 880
    """)
  expect sheet.count("1200 mm        100 mm") == 2
}

test "the left spring is the one whose top leaf is listed first" with scenarios {
  listing = [
    "name,length,thickness,arch,eyes,note",
    `spare-d,200,9.5,6,no,"rusty, but sound"`,
    "main-b,1200,10.4,158,yes,",
    `spare-c,360,8,3,no,"was 2"" longer"`,
    "main-a,1200,9.5,170,yes,the car's own",
  ].join("\n")
  offered = ask("{close_request} --stress-limit 1000", listing)
  expect offered.stdout == """
    A pair with a span of 1200 mm, for an axle that carries 300 kg parked and 450 kg at full load.

                               Left  Right  Wanted
    Height parked (mm)        115.8  116.2  116 +/- 0.5
    Height at full load (mm)   94.6   94.8
    Bounce (Hz)                2.42   2.41  near 1.4
    Peak stress (MPa)           673    785  at most 1000
    Touching anywhere (MPa)     673    938  at most 1000

    This pair rides noticeably harder than you wanted.

    Left spring, from the top down
    Leaf    Thickness   Length  Off each end  Peak stress  Tip parked  Tip full
    main-b    10.4 mm  1200 mm         whole      673 MPa

    Right spring, from the top down
    Leaf     Thickness   Length  Off each end  Peak stress  Tip parked  Tip full
    main-a      9.5 mm  1200 mm         whole      616 MPa
    spare-c       8 mm   360 mm         whole      785 MPa       285 N    1368 N
    spare-d     9.5 mm   200 mm         whole      751 MPa      8984 N   11290 N

    """
}

test "a pair that fails where its leaves would meet gives way to one that doesn't" with scenarios {
  listing = mains_and_spares(["1100,10,95", "1100,10.5,96", "380,5.5,5", "240,7.5,9"])
  expect ask("--load 320 --height 63 --stress-limit 1032", listing).stdout == """
    A pair with a span of 1100 mm, for an axle that carries 320 kg parked and 480 kg at full load.

                              Left  Right  Wanted
    Height parked (mm)        64.8   63.1  63 +/- 5
    Height at full load (mm)  47.5   46.7
    Bounce (Hz)               2.67   2.75  near 1.4
    Peak stress (MPa)         1030    640  at most 1032
    Touching anywhere (MPa)    976    640  at most 1032

    This pair rides noticeably harder than you wanted.

    Left spring, from the top down
    Leaf     Thickness   Length  Off each end  Peak stress  Tip parked  Tip full
    main-a       10 mm  1100 mm         whole      607 MPa
    spare-d     7.5 mm   240 mm         whole     1030 MPa      5771 N    7041 N
    spare-c     5.5 mm   200 mm         90 mm       39 MPa       clear     197 N

    Right spring, from the top down
    Leaf    Thickness   Length  Off each end  Peak stress  Tip parked  Tip full
    main-b    10.5 mm  1100 mm         whole      640 MPa

    """
}

test "the limit on the touching stress has no margin" with scenarios {
  listing = mains_and_spares(["1200,9.5,170", "1200,10.4,158", "360,8,3", "200,9.5,6"])
  expect ask("{close_request} --stress-limit 939", listing).stdout == """
    A pair with a span of 1200 mm, for an axle that carries 300 kg parked and 450 kg at full load.

                               Left  Right  Wanted
    Height parked (mm)        116.2  115.8  116 +/- 0.5
    Height at full load (mm)   94.8   94.6
    Bounce (Hz)                2.41   2.42  near 1.4
    Peak stress (MPa)           785    673  at most 939
    Touching anywhere (MPa)     938    673  at most 939

    This pair rides noticeably harder than you wanted.

    Left spring, from the top down
    Leaf     Thickness   Length  Off each end  Peak stress  Tip parked  Tip full
    main-a      9.5 mm  1200 mm         whole      616 MPa
    spare-c       8 mm   360 mm         whole      785 MPa       285 N    1368 N
    spare-d     9.5 mm   200 mm         whole      751 MPa      8984 N   11290 N

    Right spring, from the top down
    Leaf    Thickness   Length  Off each end  Peak stress  Tip parked  Tip full
    main-b    10.4 mm  1200 mm         whole      673 MPa

    """

  refused = ask("{close_request} --stress-limit 938", listing)
  expect_stopped(refused, 1, "matched")
}

test "a stress that's just within the limit is printed with a decimal" with scenarios {
  options = "--load 650 --height 70 --stress-limit 828.7"
  listing = """
    name,length,thickness,arch,eyes,side
    main-a,1400,15,120,yes,left
    main-b,1400,15,120,yes,right
    """
  sheet = """
    A pair with a span of 1400 mm, for an axle that carries 650 kg parked and 975 kg at full load.

                               Left  Right  Wanted
    Height parked (mm)         69.6   69.6  70 +/- 5
    Height at full load (mm)   44.5   44.5
    Bounce (Hz)                2.22   2.22  near 1.4
    Peak stress (MPa)         828.7  828.7  at most 828.7
    Touching anywhere (MPa)   828.7  828.7  at most 828.7

    This pair rides noticeably harder than you wanted.

    Left spring, from the top down
    Leaf    Thickness   Length  Off each end  Peak stress  Tip parked  Tip full
    main-a      15 mm  1400 mm         whole    828.7 MPa

    Right spring, from the top down
    Leaf    Thickness   Length  Off each end  Peak stress  Tip parked  Tip full
    main-b      15 mm  1400 mm         whole    828.7 MPa

    """
  expect ask(options, listing) == printed(0, sheet)
}

test "spare main leaves don't hide an easy pair, in any order of rows" with scenarios {
  var rng = random.new(each(0..12))
  var rows = [
    "left-1,1350,9,139,yes",
    "left-2,940,9,67,",
    "left-3,530,9,21,",
    "right-1,1350,9,139,yes",
    "right-2,940,9,67,",
    "right-3,530,9,21,",
    "spare-1,1350,10,175,yes",
    "spare-2,1350,11,149,yes",
  ]
  rng.shuffle(edit rows)
  listing = "name,length,thickness,arch,eyes\n" + rows.join("\n")
  expect ask("--load 530 --height 65", listing).exit_code == 0
}

test "an uncut pair is found beside two spare main leaves" with scenarios {
  options = "--load 530 --height 81 --tolerance 0.5 --max-leaves 2"
  listing = """
    name,length,thickness,arch,eyes,side
    main-a,1180,10,130,yes,
    a-2,600,10,34,,
    main-b,1180,10,126,yes,
    b-2,610,10,38,,
    spare-1,1180,11.5,99,yes,
    spare-2,1180,12,124,yes,
    """
  sheet = """
    A pair with a span of 1180 mm, for an axle that carries 530 kg parked and 795 kg at full load.

                              Left  Right  Wanted
    Height parked (mm)        80.5   80.6  81 +/- 0.5
    Height at full load (mm)  55.6   55.8
    Bounce (Hz)               2.23   2.24  near 1.4
    Peak stress (MPa)          808    870  at most 900
    Touching anywhere (MPa)    808    870  at most 900

    This pair rides noticeably harder than you wanted.

    Left spring, from the top down
    Leaf    Thickness   Length  Off each end  Peak stress  Tip parked  Tip full
    main-a      10 mm  1180 mm         whole      678 MPa
    a-2         10 mm   600 mm         whole      808 MPa      1802 N    2692 N

    Right spring, from the top down
    Leaf    Thickness   Length  Off each end  Peak stress  Tip parked  Tip full
    main-b      10 mm  1180 mm         whole      667 MPa
    b-2         10 mm   610 mm         whole      870 MPa      1974 N    2843 N

    """
  expect ask(options, listing) == printed(0, sheet)
}

test "an uncut pair is found beside five spare main leaves" with scenarios {
  options = "--load 330 --height 50 --tolerance 0.5 --max-leaves 2"
  listing = """
    name,length,thickness,arch,eyes,side
    main-a,1230,8,120,yes,
    a-2,620,8,30,,
    main-b,1230,8,112,yes,
    b-2,640,8,37,,
    spare-1,1230,9,96,yes,
    spare-2,1230,10,117,yes,
    spare-3,1230,8.5,129,yes,
    spare-4,1230,10,125,yes,
    spare-5,1230,10,122,yes,
    """
  sheet = """
    A pair with a span of 1230 mm, for an axle that carries 330 kg parked and 495 kg at full load.

                              Left  Right  Wanted
    Height parked (mm)        49.9   49.6  50 +/- 0.5
    Height at full load (mm)  15.1   15.3
    Bounce (Hz)               1.89   1.90  near 1.4
    Peak stress (MPa)          810    891  at most 900
    Touching anywhere (MPa)    810    891  at most 900

    This pair rides noticeably harder than you wanted.

    Left spring, from the top down
    Leaf    Thickness   Length  Off each end  Peak stress  Tip parked  Tip full
    main-a       8 mm  1230 mm         whole      694 MPa
    a-2          8 mm   620 mm         whole      810 MPa      1103 N    1662 N

    Right spring, from the top down
    Leaf    Thickness   Length  Off each end  Peak stress  Tip parked  Tip full
    main-b       8 mm  1230 mm         whole      671 MPa
    b-2          8 mm   640 mm         whole      891 MPa      1227 N    1760 N

    """
  expect ask(options, listing) == printed(0, sheet)
}
