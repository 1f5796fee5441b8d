// What a creature is built from. It's drawn facing right, in cells, with y going up from the
// ground.
import math { pi }
import ./parts { Part }
import ./shapes { Point }

// In each stride, a joint swings `sway` cells ahead and behind, and rises by `lift` on its way
// forward.
pub data Joint { x: F64, y: F64, radius: F64, sway: F64 = 0.0, lift: F64 = 0.0 }

// A chain of joints with flesh between them. A limb that's `is_offbeat` swings against the others.
pub data Limb { part: Part, joints: List<Joint>, is_offbeat: Bool = false }

// Later limbs cover earlier ones. The whole body rises by `bounce` with each step.
pub data Skeleton { limbs: List<Limb>, bounce: F64 }

pub fn joint(x: F64, y: F64, radius: F64, sway: F64 = 0.0, lift: F64 = 0.0) -> Joint {
  Joint { x, y, radius, sway, lift }
}

pub fn limb(part: Part, take joints: List<Joint>) -> List<Limb> { [Limb { part, joints }] }

// A left and a right limb, which take turns.
pub fn pair(part: Part, take joints: List<Joint>) -> List<Limb> {
  [Limb { part, joints, is_offbeat: true }, Limb { part, joints }]
}

// How far a joint is from its place at rest. A stride takes `angle` once round the circle, and at 0
// the legs are wide apart with every foot on the ground.
pub fn Skeleton.shift_of(self, owner: Limb, moving: Joint, angle: F64) -> Point {
  swing = if owner.is_offbeat { angle + pi } else { angle }
  Point {
    x: moving.sway * swing.cos(),
    y: moving.lift * max(0.0, -swing.sin()) + @bounce * angle.sin().abs(),
  }
}
