// A car, leaves and a comparison that several modules' tests share.
import ./car { Car }
import ./leaves { Leaf, Side }

pub fn sedan() -> Car {
  Car {
    load: 650.0,
    full_load: 975.0,
    height: 60.0,
    tolerance: 5.0,
    stress_limit: 900.0,
    bounce: 1.4,
    span: 1400,
    clamp_length: 100,
    max_leaves: 10,
  }
}

pub fn leaf(length: leaves.Length, thickness: leaves.Thickness = 7.0, arch: F64 = 0.0) -> Leaf {
  Leaf { name: "leaf", length, thickness, width: 50.0, arch }
}

// A leaf with this curvature, in millionths per millimeter.
pub fn curved(length: Int, thickness: F64, curvature: Int) -> Leaf {
  leaf(length, thickness, F64(curvature * length * length) / 8e6)
}

// Alone on the sedan, this stands at 69.643 mm parked and 44.46 mm full, and reaches 828.66 MPa.
// car.tests works that out by hand.
pub fn worked_leaf() -> Leaf { leaf(1400, 15.0, 120.0) }

pub fn with_eyes(plain: Leaf) -> Leaf { Leaf { ..plain, has_eyes: true } }

pub fn on_side(side: Side, spare: Leaf) -> Leaf { Leaf { ..spare, side } }

pub fn is_near(a: F64, b: F64) -> Bool { (a - b).abs() <= 1e-6 * (1.0 + b.abs()) }
