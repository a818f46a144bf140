import ./fixtures { leaf, sedan, worked_leaf }

test "a ride agrees with a hand calculation" {
  // Each end carries 1593.6 N, 650 mm from the clamp. With I = 14062.5, it sags 50.357 mm.
  ride = sedan().ride([worked_leaf()], [Cut { leaf: 0, length: 1400 }])
  expect ride.height.to_fixed(2) == "69.64"
  expect ride.full_height.to_fixed(2) == "44.46"

  // A linear spring bounces like a pendulum that's as long as its sag.
  expect ride.bounce.to_fixed(3) == ((9806.65 / 50.357).sqrt() / tau).to_fixed(3)

  // At full load, 2390.4 N at 650 mm acts on a section of 1875 mm³.
  expect ride.peak_stress().to_fixed(1) == "828.7"
}

test "a helper leaf that only touches at full load leaves the bounce alone" {
  // The helper's tip stands at 7.7 mm. The leaf above is at 12.0 mm parked, and would sink to 3.0.
  pile = [worked_leaf(), leaf(800, 15.0, 10.0)]
  alone = sedan().ride(pile, [Cut { leaf: 0, length: 1400 }])
  helped = sedan().ride(pile, [Cut { leaf: 0, length: 1400 }, Cut { leaf: 1, length: 800 }])
  expect helped.contact_forces == [0.0] and helped.full_contact_forces[0] > 0.0
  expect helped.bounce == alone.bounce and helped.full_height > alone.full_height
}

test "a ride is that of contact at the tips, even where the leaves would meet short of them" {
  sizes = [
    (1397, 6.1, 203.0, 45.0),
    (1202, 10.1, 149.0, 50.0),
    (1076, 10.2, 68.0, 50.0),
    (390, 9.4, 15.0, 55.0),
    (515, 10.3, 20.0, 45.0),
  ]
  pile =
    sizes.map(((length, thickness, arch, width)) => Leaf { ..leaf(length, thickness, arch), width })
  lengths = [1355, 1202, 775, 390, 260]
  cuts = List.filled_by(5, i => Cut { leaf: i, length: lengths[i] })
  asked = Car { ..sedan(), full_load: 1041.0, clamp_length: 80 }
  ride = asked.ride(pile, cuts)
  expect ride.peak_stress().to_fixed(1) == "699.6" and ride.bowing > 0.0

  // test/solver.py finds the same.
  expect asked.touching_stress(pile, cuts).to_fixed(0) == "776"
}

test "the touching stress can be greatest with no load, or parked" {
  // With no load, parked and full, test/solver.py gives the first of these 1396.5, 1266.2
  // and 1286.6 MPa, and the second 901.9, 936.8 and 915.4.
  (pile, load, stress) = each(
    ([leaf(1400, 11.0, 10.0), leaf(1200, 14.0, 227.0), leaf(400, 9.0, 5.0)], 300.0, "1396.5"),
    ([leaf(1400, 11.0, 220.0), leaf(1200, 8.0, 28.0), leaf(300, 17.0, 14.0)], 400.0, "936.8"),
  )
  cuts = List.filled_by(3, i => Cut { leaf: i, length: pile[i].length })
  expect Car { ..sedan(), load, full_load: 600.0 }.touching_stress(pile, cuts).to_fixed(1) == stress
}
