// Which span a request gets, and which leaves can go on top.
import server/scenarios
import ../main { ask, expect_stopped, printed, request, stopped }

test "with no --span, the longest two leaves set it wherever they're listed" with scenarios {
  var listing = "name,length,thickness,arch\n"
  for i in 0..30 { listing.add("short {i},{600 + i},7,30\n") }
  listing.add("a,1400,15,120\nb,1425,15,125\n")
  expect ask(request, listing).stdout.contains("a span of 1400 mm")
}

test "a long leaf without eyes doesn't set the span" with scenarios {
  options = "--load 200 --height 160"
  listing = "name,length,thickness,arch,eyes\n"
    + "a,1500,12,200,yes\nb,1500,12,150,yes\nc,1495,12,199,yes\ns,1510,7,200,\n"
  sheet = """
    A pair with a span of 1500 mm, for an axle that carries 200 kg parked and 300 kg at full load.

                               Left  Right  Wanted
    Height parked (mm)        162.2  161.6  160 +/- 5
    Height at full load (mm)  143.3  142.9
    Bounce (Hz)                2.56   2.58  near 1.4
    Peak stress (MPa)           429    428  at most 900
    Touching anywhere (MPa)     429    428  at most 900

    This pair rides noticeably harder than you wanted.

    Left spring, from the top down
    Leaf  Thickness   Length  Off each end  Peak stress  Tip parked  Tip full
    a         12 mm  1500 mm         whole      429 MPa

    Right spring, from the top down
    Leaf  Thickness   Length  Off each end  Peak stress  Tip parked  Tip full
    c         12 mm  1495 mm         whole      428 MPa

    """
  expect ask("{options} --max-leaves 1", listing) == printed(0, sheet)
  expect ask(options, listing).stdout.starts_with("A pair with a span of 1500 mm")
}

test "longer spare main leaves set the span, and no shorter one is tried" with scenarios {
  listing = """
    name,length,thickness,arch,eyes,side
    own-a,1400,15,120,yes,
    own-b,1405,15,122,yes,
    bus-a,1600,17,220,yes,
    bus-b,1600,17,222,yes,
    """
  refused = ask("--load 650 --height 70", listing)
  expect_stopped(refused, 1, "matched")

  sheet = """
    A pair with a span of 1400 mm, for an axle that carries 650 kg parked and 975 kg at full load.

                              Left  Right  Wanted
    Height parked (mm)        69.6   71.1  70 +/- 5
    Height at full load (mm)  44.5   45.6
    Bounce (Hz)               2.22   2.21  near 1.4
    Peak stress (MPa)          829    832  at most 900
    Touching anywhere (MPa)    829    832  at most 900

    This pair rides noticeably harder than you wanted.

    Left spring, from the top down
    Leaf   Thickness   Length  Off each end  Peak stress  Tip parked  Tip full
    own-a      15 mm  1400 mm         whole      829 MPa

    Right spring, from the top down
    Leaf   Thickness   Length  Off each end  Peak stress  Tip parked  Tip full
    own-b      15 mm  1405 mm         whole      832 MPa

    """
  expect ask("--load 650 --height 70 --span 1400", listing) == printed(0, sheet)
}

test "a refusal doesn't call for top leaves that the pile has" with scenarios {
  header = "name,length,thickness,arch,eyes\n"
  far_apart = "{header}a,1400,15,120,yes\nb,1420,15,124,yes\n"
  expect ask("{request} --span 1410", far_apart).exit_code == 0
  refused = ask(request, far_apart)
  expect_stopped(refused, 1, "--span")

  stubs = "{header}a,300,15,20,yes\nb,305,15,20,yes\n"
  expect ask("{request} --clamp 300", stubs)
    == stopped(1, "each side needs a top leaf that's longer than the 300 mm clamp")
}
