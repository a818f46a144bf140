import ./fixtures { leaf, on_side, sedan, with_eyes }

// What's said of a right spring of these leaves, which are named a, b and so on.
fn misfit_of(own: [Leaf], spares: [Leaf] = []) -> Text {
  stock =
    List.filled_by(own.size, i => Leaf { ..on_side(:right, own[i]), name: "abc"[i..=i] }) + spares
  asked = Car { ..sedan(), max_leaves: 2 }
  reason = present.misfit(asked, stock, :right) else panic("it doesn't fit")
  misfit(asked, stock, :right, reason).strip_prefix("the right spring has ")
    else panic("it names the side")
}

test "a present spring that doesn't fit is told by its side and what's wrong" {
  expect misfit_of([]) == "no leaves in the list's side column"
  expect misfit_of([leaf(1400), leaf(900), leaf(500)]) == "3 leaves, but --max-leaves is 2"
  expect misfit_of([leaf(1400), leaf(1400)])
    == "two leaves of the same length: a (1400 mm) and b (1400 mm)"
  expect misfit_of([with_eyes(leaf(1395)), with_eyes(leaf(1400))])
    == "a leaf with eyes below its top leaf: a (1395 mm)"
  expect misfit_of([leaf(1400)], [with_eyes(leaf(900))])
    == "a top leaf with no eyes, though the list has leaves with eyes: a (1400 mm)"
  expect misfit_of([with_eyes(leaf(1389))])
    == "a top leaf that isn't within 10 mm of the 1400 mm span: a (1389 mm)"
  expect misfit_of([leaf(1401)]) == "a top leaf that isn't exactly the 1400 mm span: a (1401 mm)"
  expect misfit_of([leaf(100)]) == "a top leaf that's no longer than the 100 mm clamp: a (100 mm)"
  expect misfit_of([leaf(1400), leaf(199)])
    == "a leaf that sticks out of the 100 mm clamp by less than 50 mm at each end: b (199 mm)"
}
