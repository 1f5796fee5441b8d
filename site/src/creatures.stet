// The creatures that live in the moss.
import ./skeleton { Skeleton, joint, limb, pair }

pub table Creature | label: Str {
  stag             | "Stag"
  fox              | "Fox"
  hare             | "Hare"
  heron            | "Heron"
  moose            | "Moose"
  warden           | "Moss warden"
}

pub fn Creature.skeleton(self) -> Skeleton {
  match self {
    :stag => stag()
    :fox => fox()
    :hare => hare()
    :heron => heron()
    :moose => moose()
    :warden => warden()
  }
}

fn stag() -> Skeleton {
  limbs = pair(:legs, [joint(-20, 35, 6), joint(-25, 18, 2.8, 3, 2), joint(-22, 2, 2.2, 6, 4)])
    + pair(:legs, [joint(12, 35, 5), joint(14, 18, 2.6, 4, 3), joint(13, 2, 2.2, 6, 5)])
    + limb(:tail, [joint(-27, 46, 2.5), joint(-33, 49, 3), joint(-37, 53, 1.5)])
    + limb(:antlers, [joint(22, 65, 2), joint(12, 72, 2), joint(6, 80, 2), joint(6, 90, 1.5)])
    + limb(:antlers, [joint(14, 71, 1.8), joint(16, 81, 1.5)])
    + limb(:antlers, [joint(7, 78, 1.8), joint(-3, 82, 1.5)])
    + limb(:antlers, [joint(25, 65, 2), joint(33, 73, 2), joint(37, 81, 2), joint(35, 90, 1.5)])
    + limb(:antlers, [joint(30, 71, 1.8), joint(26, 81, 1.5)])
    + limb(:antlers, [joint(36, 77, 1.8), joint(45, 80, 1.5)])
    + limb(:neck, [joint(14, 43, 8), joint(23, 58, 4.5)])
    + limb(:body, [joint(-19, 40, 10), joint(-4, 39, 9), joint(10, 40, 10.5)])
    + limb(:head, [joint(14, 64, 1.5), joint(24, 61, 3)])
    + limb(:head, [joint(24, 61, 5.5), joint(36, 57, 2.8)])
  Skeleton { limbs, bounce: 1 }
}

fn fox() -> Skeleton {
  limbs = pair(:legs, [joint(-13, 25, 6), joint(-18, 12, 2.8, 3, 2), joint(-15, 2, 2.4, 6, 3)])
    + pair(:legs, [joint(17, 25, 5), joint(18, 12, 2.6, 3, 2), joint(19, 2, 2.4, 6, 4)])
    + limb(:tail, [joint(-20, 32, 3), joint(-33, 32, 7.5), joint(-43, 37, 6), joint(-50, 45, 1.5)])
    + limb(:ears, [joint(27, 47, 3.6), joint(24, 59, 1.2)])
    + limb(:ears, [joint(34, 47, 3.6), joint(35, 59, 1.2)])
    + limb(:neck, [joint(19, 32, 8), joint(29, 41, 6)])
    + limb(:body, [joint(-12, 29, 9), joint(2, 29, 8.5), joint(15, 29, 9.5)])
    + limb(:head, [joint(31, 43, 7.5), joint(39, 40, 4), joint(48, 38, 1.8)])
  Skeleton { limbs, bounce: 1 }
}

fn hare() -> Skeleton {
  limbs = limb(:legs, [joint(-12, 18, 9), joint(-22, 4, 3.5, -2), joint(-4, 2.5, 2.6, -3)])
    + pair(:legs, [joint(14, 22, 5), joint(17, 11, 3, 2), joint(20, 2.5, 2.6, 4, 2)])
    + limb(:tail, [joint(-27, 25, 4), joint(-31, 27, 5.5)])
    + limb(:ears, [joint(20, 48, 2.5), joint(11, 61, 4.2), joint(4, 72, 1.8)])
    + limb(:ears, [joint(25, 49, 2.5), joint(24, 64, 4.2), joint(22, 77, 1.8)])
    + limb(:body, [joint(-11, 26, 15.5), joint(11, 28, 11), joint(19, 37, 7)])
    + limb(:head, [joint(24, 43, 8.5), joint(34, 39, 4.5)])
  Skeleton { limbs, bounce: 6 }
}

fn heron() -> Skeleton {
  limbs = pair(:legs, [joint(-3, 40, 3.5), joint(-6, 22, 2.2, 5, 4), joint(-2, 2, 2, 9, 7)])
    + pair(:legs, [joint(-4, 2, 1.8, 9, 7), joint(5, 1.5, 1.5, 9, 7)])
    + limb(:tail, [joint(-16, 45, 8), joint(-35, 35, 2)])
    + limb(:neck, [
      joint(10, 54, 7), joint(19, 63, 4.2), joint(14, 74, 3.6, 1), joint(17, 84, 3.6, 2),
    ])
    + limb(:body, [joint(-10, 48, 11.5), joint(4, 52, 12)])
    + limb(:head, [joint(5, 90, 1.4, 2), joint(18, 87, 3, 2)])
    + limb(:head, [joint(19, 86, 5.2, 2), joint(26, 85, 2.8, 2), joint(41, 82, 1.3, 2)])
  Skeleton { limbs, bounce: 1 }
}

fn moose() -> Skeleton {
  limbs = pair(:legs, [joint(-24, 37, 6.5), joint(-28, 19, 3, 3, 2), joint(-25, 2, 2.5, 6, 4)])
    + pair(:legs, [joint(7, 37, 6), joint(9, 19, 3, 4, 3), joint(8, 2, 2.5, 6, 5)])
    + limb(:antlers, [joint(26, 57, 2.2), joint(19, 65, 3), joint(9, 69, 4.5), joint(3, 77, 1.6)])
    + limb(:antlers, [joint(12, 69, 2.5), joint(11, 80, 1.5)])
    + limb(:antlers, [joint(18, 66, 2.5), joint(19, 77, 1.5)])
    + limb(:antlers, [joint(29, 57, 2.2), joint(34, 65, 3), joint(43, 69, 4.5), joint(49, 77, 1.6)])
    + limb(:antlers, [joint(40, 69, 2.5), joint(41, 80, 1.5)])
    + limb(:antlers, [joint(34, 66, 2.5), joint(33, 77, 1.5)])
    + limb(:neck, [joint(12, 46, 9), joint(25, 51, 6), joint(26, 38, 2)])
    + limb(:body, [joint(-22, 42, 10.5), joint(-8, 42, 10.5), joint(4, 45, 13)])
    + limb(:head, [joint(28, 53, 6), joint(36, 49, 4.5), joint(42, 45, 5)])
  Skeleton { limbs, bounce: 1 }
}

fn warden() -> Skeleton {
  limbs = pair(:legs, [joint(-2, 34, 6), joint(1, 18, 4.2, 6, 3), joint(-2, 3, 3, 10, 5)])
    + pair(:legs, [joint(-2, 2.5, 2.6, 10, 5), joint(4, 2, 2.2, 10, 5)])
    + limb(:arms, [joint(-4, 58, 4), joint(-17, 48, 3.2, -2), joint(-22, 32, 3, -3)])
    + limb(:arms, [joint(6, 58, 4), joint(18, 48, 3.2, 2), joint(29, 51, 3, 3)])
    + limb(:antlers, [joint(2, 75, 2), joint(-8, 81, 2), joint(-14, 88, 1.8), joint(-14, 96, 1.5)])
    + limb(:antlers, [joint(-5, 80, 1.8), joint(-4, 90, 1.5)])
    + limb(:antlers, [joint(-12, 85, 1.8), joint(-23, 87, 1.5)])
    + limb(:antlers, [joint(8, 75, 2), joint(18, 81, 2), joint(24, 88, 1.8), joint(24, 96, 1.5)])
    + limb(:antlers, [joint(15, 80, 1.8), joint(14, 90, 1.5)])
    + limb(:antlers, [joint(22, 85, 1.8), joint(33, 87, 1.5)])
    + limb(:body, [joint(-2, 38, 10), joint(0, 55, 11)])
    + limb(:head, [joint(3, 65, 4), joint(5, 72, 7), joint(9, 66, 3.5)])
  Skeleton { limbs, bounce: 2 }
}
