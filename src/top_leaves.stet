// Which leaves can go on top of a spring, and the span that a pile allows.
import ./cutting { Cut }
import ./leaves { Leaf, Length }

// The shackle swings to take up this much difference between a leaf with eyes and the span.
pub const shackle_play = 10

// If any leaf in the pile has eyes, both top leaves must have them.
pub fn needs_eyes(pile: [Leaf]) -> Bool { pile.any(leaf => leaf.has_eyes) }

// The leaves that can go on top, each with the length that it would have there. If the pile has
// leaves with eyes, those are the only ones, and they can't be cut.
pub fn top_cuts(pile: [Leaf], span: Int) -> List<Cut> {
  claim every at, leaf in pile {
    if leaf.has_eyes {
      (leaf.length - span).abs() > 10 or result.has(Cut { leaf: at, length: leaf.length })
    } else if leaf.length >= span and not pile.any(other => other.has_eyes) {
      result.has(Cut { leaf: at, length: span })
    }
  }

  eyes_only = needs_eyes(pile)
  var tops = List<Cut>()
  for at, leaf in pile {
    if leaf.has_eyes and (leaf.length - span).abs() <= shackle_play {
      tops.push(Cut { leaf: at, length: leaf.length })
    } else if not eyes_only and leaf.length >= span {
      tops.push(Cut { leaf: at, length: span })
    }
  }

  tops
}

// The longest leaf's length that both sides can have as their span. If any leaves have eyes, only
// those count.
pub fn longest_span(pile: [Leaf]) -> Length? {
  eyes_only = needs_eyes(pile)
  tops = pile.filter(leaf => leaf.has_eyes or not eyes_only)
  lengths = Set.of(tops.map(leaf => leaf.length)).keys().sorted().reversed()
  Length.of(try lengths.first_where(span => top_cuts(pile, span).size >= 2))
}
