// How a link names a trail: by its seed, or by the walks of its opening.
import codec { base64_url_safe }
import ./creatures { Creature }
import ./trail { Trail }
import ./walk { Walk }

const bytes_per_walk = 12

pub fn code_of(trail: Trail) -> Text {
  match trail {
    :seeded(seed) => "{seed}"
    :opening(walks) => codec.base64_url(walks.flat_map(walk => bytes_of(walk)))
  }
}

// Returns none if the code names no trail, or has a walk that the forest never takes.
pub fn trail_of(code: Str) -> Trail? {
  if code.to_int() is some(seed) { return :seeded(seed) }
  bytes = try codec.from_base64_exact(code, base64_url_safe)
  if bytes.is_empty() or bytes.size % bytes_per_walk != 0 { return none }
  var walks = List<Walk>()
  for chunk in bytes.chunks(bytes_per_walk) { walks.push(try walk_of(chunk)) }
  :opening(walks)
}

// The scale keeps all of its bits, so that the outline is the same to the cell. The last byte is
// small, so a code ends in a letter: it can't pass for a seed, nor lose a "-" to a chat's links.
fn bytes_of(walk: Walk) -> List<u8> {
  var bytes = List<u8>()
  bytes.put_be64(walk.scale.bits())
  kind = 2 * Int(walk.creature) + Int(walk.heading == 1)
  bytes.extend([u8(walk.ticks), u8(walk.stop), u8(walk.ground), u8(kind)])
  bytes
}

fn walk_of(bytes: [u8]) -> Walk? {
  [ticks, stop, ground, kind] = bytes[8..] else return none
  walk = Walk {
    creature: try Creature.all.get(kind / 2),
    scale: F64.from_bits(try bytes.be64(0)),
    heading: if kind % 2 == 1 { 1 } else { -1 },
    ticks,
    stop,
    ground,
  }

  if walk.is_possible() { walk } else { none }
}
