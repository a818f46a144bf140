import ./cutting { Cut }
import ./fixtures { leaf, sedan, with_eyes, worked_leaf }
import ./offer { Spring }
import ./top_leaves { longest_span }

test "a refusal says what's lacking" {
  pile = [worked_leaf(), leaf(1425, 15.0, 125.0)]
  expect no_pair(sedan(), pile, :no_top_leaves)
    == "each side needs a leaf that's at least as long as the 1400 mm span"
  expect no_pair(sedan(), [with_eyes(leaf(900))], :no_top_leaves)
    == "each side needs a leaf with eyes that's within 10 mm of the 1400 mm span"

  // It's rounded up, so that it never looks as if it met the limit.
  expect no_pair(sedan(), pile, :too_weak(900.2)).ends_with("The strongest reaches 901 MPa.")

  left = Spring(sedan(), pile, :left, [Cut { leaf: 0, length: 1400 }])
  right = Spring(sedan(), pile, :right, [Cut { leaf: 1, length: 1400 }])
  expect no_pair(sedan(), pile, :no_match(left, right)) == """
    no safe, matched pair was found that stands at 60 +/- 5 mm.
    The nearest safe pair has
      one side at 69.6 mm parked, 44.5 mm at full load and 2.22 Hz
      the other at 70.3 mm parked, 45.1 mm at full load and 2.22 Hz
    """
}

test "a refusal for want of main leaves is true of the pile" {
  lengths = [300, 300 + each(0..=25)]
  stock = lengths.map(length => with_eyes(leaf(length)))
  expect (longest_span(stock) is none) == (lengths[1] - lengths[0] > 10)
  if longest_span(stock) is none {
    expect no_span(stock).contains("no two are within 10 mm of each other")
  }

  for span in 285..=340 {
    for clamp_length in [100, span - 1] {
      asked = Car { ..sedan(), span, clamp_length }
      _ = search.best_pair(asked, stock, 0) catch reason {
        said = no_pair(asked, stock, reason)
        expect said.contains("mm span") == lengths.any(length => (length - span).abs() > 10)
        expect not said.contains("mm clamp") or lengths[0] <= clamp_length
      }
    }
  }
}
