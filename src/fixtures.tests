// A car and leaves that several modules' tests share.
import ./car { Car }
import ./leaves { Leaf, Side }

pub fn sedan() -> Car {
  Car {
    load: 650.0,
    full_load: 975.0,
    height: 60.0,
    tolerance: 5.0,
    stress_limit: 900.0,
    bounce: 1.4,
    span: 1400,
    clamp_length: 100,
    max_leaves: 10,
  }
}

pub fn leaf(length: leaves.Length, thickness: leaves.Thickness = 7.0, arch: F64 = 0.0) -> Leaf {
  Leaf { name: "leaf", length, thickness, width: 50.0, arch }
}

pub fn with_eyes(plain: Leaf) -> Leaf { Leaf { ..plain, has_eyes: true } }

pub fn on_side(side: Side, spare: Leaf) -> Leaf { Leaf { ..spare, side } }
