// The lengths that leaves are cut to.
import ./leaves { Leaf }

// Cuts are marked to this many millimeters, unless a leaf is left whole.
pub const cut_step = 5

// A leaf, by its position in the pile, and the length that it's cut to.
pub data Cut { leaf: Size, length: Int }

// The leaf at about the length that's wanted, or whole if it's no longer than that.
pub fn marked_cut(pile: [Leaf], leaf: Size, wanted: Int) -> Cut {
  claim result.leaf == leaf and (result.length == pile[leaf].length or result.length % 5 == 0)

  whole = pile[leaf].length
  Cut { leaf, length: if wanted >= whole { whole } else { wanted - wanted % cut_step } }
}
