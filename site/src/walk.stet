// A creature's few steps across the clearing. It moves one cell forward at each tick.
import math { tau }
import random { Rng }
import ./creatures { Creature }
import ./grid { cell_count, column_of, columns, row_of, rows }
import ./outline { Outline }
import ./parts { Part }
import ./shapes { Point, Stroke, center_of }
import ./skeleton { Joint, Limb, Skeleton }

const ticks_per_stride = 32.0

// The figure keeps this many cells from the edge.
const margin = 3

// `heading` is 1 for a walk to the right and -1 for one to the left. It ends at the tick `ticks`,
// with its feet on the row `ground` and its middle at the column `stop`.
pub data Walk { creature: Creature, scale: F64, heading: Int, ticks: Int, stop: Int, ground: Int }

// What's in one cell of the figure, and how many cells it moves by at the next tick.
pub data Flesh { part: Part, across: Int, down: Int }

// Plans a walk at random, all of which is inside the clearing.
pub fn Walk.new(creature: Creature, edit rng: Rng) -> Walk {
  claim result.is_possible()

  scale = 0.8 + 0.2 * rng.float()
  ticks = rng.between(52, 66)
  room = Room.of(creature, scale)
  distance = rng.between(room.behind + ticks, columns - room.ahead)
  ground = rng.between(room.above, rows - margin)
  (heading, stop) = if rng.chance(0.5) { (1, distance) } else { (-1, columns - distance) }
  Walk { creature, scale, heading, ticks, stop, ground }
}

// Whether it's within the bounds that `Walk.new` keeps to, which one from a link may not be.
pub fn Walk.is_possible(self) -> Bool {
  if not (0.8 <= @scale <= 1.0 and 52 <= @ticks <= 66 and @heading is 1 | -1) { return false }
  room = Room.of(@creature, @scale)
  distance = if @heading == 1 { @stop } else { columns - @stop }
  room.behind + @ticks <= distance <= columns - room.ahead
    and room.above <= @ground <= rows - margin
}

// How many cells a figure needs between its feet and each edge.
data Room { ahead: Int, behind: Int, above: Int }

fn Room.of(creature: Creature, scale: F64) -> Room {
  skeleton = creature.skeleton()
  joints = skeleton.limbs.flat_map(limb => limb.joints)
  Room {
    ahead: room_for(joints.map(it => it.x + it.radius + it.sway.abs()), scale),
    behind: room_for(joints.map(it => -it.x + it.radius + it.sway.abs()), scale),
    above: room_for(joints.map(it => it.y + it.radius + it.lift + skeleton.bounce), scale),
  }
}

fn room_for(reaches: [F64], scale: F64) -> Int {
  var furthest = 0.0
  for reach in reaches { furthest = max(furthest, reach) }
  (furthest * scale).ceil().to_int_clamped(0, columns) + margin
}

// Has an item for each cell of the clearing, which is none where there's bare ground.
pub fn Walk.flesh_at(self, tick: Int) -> List<Flesh?> {
  claim result.size == cell_count

  skeleton = @creature.skeleton()
  var flesh = List<Flesh?>.filled(cell_count, none)
  for limb in skeleton.limbs {
    for i in 1..limb.joints.size {
      from = @track(skeleton, limb, limb.joints[i - 1], tick)
      to = @track(skeleton, limb, limb.joints[i], tick)
      add_bone(edit flesh, limb.part, from, to)
    }
  }

  flesh
}

// Whether the outline has just the cells of this flesh, each with its part.
pub spec fn is_outline_of(outline: Outline, flesh: [Flesh?]) -> Bool {
  outline.cells == flesh.map(it => it?.part)
}

pub fn Walk.outline_at(self, tick: Int) -> Outline {
  claim is_outline_of(result, @flesh_at(tick))

  Outline.of(@flesh_at(tick).map(flesh => flesh?.part))
    else panic("every creature covers some of the clearing, and under an eighth of it")
}

pub fn Walk.final_outline(self) -> Outline {
  claim is_outline_of(result, @flesh_at(@ticks))

  @outline_at(@ticks)
}

// A joint in the clearing. It's at `rest` moved by `shift`, and next will be moved by `next_shift`.
data Track { rest: Point, shift: Point, next_shift: Point, radius: F64 }

fn Track.place(self) -> Point { Point { x: @rest.x + @shift.x, y: @rest.y + @shift.y } }

fn Walk.track(self, skeleton: Skeleton, limb: Limb, joint: Joint, tick: Int) -> Track {
  Track {
    rest: Point {
      x: F64(@stop) + F64(@heading) * joint.x * @scale,
      y: F64(@ground) - joint.y * @scale,
    },
    shift: @shift(skeleton, limb, joint, tick),
    next_shift: @shift(skeleton, limb, joint, tick + 1),
    radius: joint.radius * @scale,
  }
}

// The stride is counted back from the end, so that every walk stops with its feet on the ground.
fn Walk.shift(self, skeleton: Skeleton, limb: Limb, joint: Joint, tick: Int) -> Point {
  travel = F64(tick - @ticks)
  swing = skeleton.shift_of(limb, joint, tau * travel / ticks_per_stride)
  Point { x: F64(@heading) * (travel + swing.x * @scale), y: -swing.y * @scale }
}

fn add_bone(edit flesh: [Flesh?], part: Part, from: Track, to: Track) {
  bone = Stroke {
    from: from.place(),
    to: to.place(),
    from_radius: from.radius,
    to_radius: to.radius,
  }

  for cell in bone.cells() {
    fraction = bone.fraction_at(center_of(column_of(cell), row_of(cell)))
    now = from.shift.toward(to.shift, fraction)
    next = from.next_shift.toward(to.next_shift, fraction)
    flesh[cell] = Flesh {
      part,
      across: cells_between(now.x, next.x),
      down: cells_between(now.y, next.y),
    }
  }
}

// Rounding each end, and not the difference, lets slow movement add up to whole cells.
fn cells_between(from: F64, to: F64) -> Int {
  (to.round() - from.round()).to_int_clamped(-columns, columns)
}
