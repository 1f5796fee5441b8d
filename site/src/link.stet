// How a link names a trail: by its seed, or by the walks of its opening.
import codec { base64_url_safe }
import ./creatures { Creature }
import ./trail { Trail }
import ./walk { Walk }

const bytes_per_walk = 12

// Whether play could have revealed these.
pub spec fn is_fair(opening: [Walk]) -> Bool {
  not opening.is_empty() and opening.all(walk => walk.is_possible())
}

pub fn code_of(trail: Trail) -> Text {
  match trail {
    :seeded(seed) => "{seed}"
    :opening(walks) => codec.base64_url(packed(walks))
  }
}

// Returns none if the code names no trail, or has a walk that the forest never takes.
pub fn trail_of(code: Str) -> Trail? {
  claim if code.to_int() is some(seed) { result == :seeded(seed) }
  claim if result is some(:opening(walks)) { is_fair(walks) }

  if code.to_int() is some(seed) { return :seeded(seed) }
  :opening(try unpacked(try codec.from_base64_exact(code, base64_url_safe)))
}

pub proof fn code_reads_back(trail: Trail) {
  require if trail is :opening(walks) { is_fair(walks) }
  require code_of(trail) returns _ and trail_of(code_of(trail)) returns _
  claim trail_of(code_of(trail)) == trail

  if trail is :opening(walks) {
    bytes = packed(walks)
    code = code_of(trail)
    prove every walk in walks { walk_of(bytes_of(walk)) == walk } by { walk_reads_back(walk) }
    prove unpacked(bytes) == some(walks)

    // The code ends in a letter, so it isn't taken for a seed.
    prove piece(bytes, walks.size - 1) == bytes_of(walks[walks.size - 1])
    prove bytes[bytes.size - 1] < 12
    prove code[code.size - 1] >= 'A'
    prove code.to_int() is none
  }
}

// The bytes of one walk.
fn piece(bytes: [u8], number: Size) -> [u8] {
  bytes[bytes_per_walk * number..bytes_per_walk * (number + 1)]
}

fn packed(walks: [Walk]) -> List<u8> {
  claim result.size == bytes_per_walk * walks.size
  claim every i, walk in walks { piece(result, i) == bytes_of(walk) }

  var bytes = List<u8>()
  for walk in walks { bytes.extend(bytes_of(walk)) }
  bytes
}

fn unpacked(bytes: [u8]) -> List<Walk>? {
  spec count = bytes.size / bytes_per_walk
  claim match result {
    some(walks) => walks.size == count
      and every i, walk in walks { walk_of(piece(bytes, i)) == walk }
    none => count == 0
      or bytes.size % bytes_per_walk != 0
      or any i in 0..count { walk_of(piece(bytes, i)) is none }
  }

  if bytes.is_empty() or bytes.size % bytes_per_walk != 0 { return none }
  var walks = List<Walk>()
  for number in 0..bytes.size / bytes_per_walk { walks.push(try walk_of(piece(bytes, number))) }
  walks
}

proof fn walk_reads_back(walk: Walk) {
  require walk.is_possible()
  claim walk_of(bytes_of(walk)) == walk
}

// The scale keeps all of its bits, so that the outline is the same to the cell. The last byte is
// small, so a code ends in a letter: it can't pass for a seed, nor lose a "-" to a chat's links.
fn bytes_of(walk: Walk) -> List<u8> {
  var bytes = List<u8>()
  bytes.put_be64(walk.scale.bits())
  kind = 2 * Int(walk.creature) + Int(walk.heading == 1)
  bytes.extend([u8(walk.ticks), u8(walk.stop), u8(walk.ground), u8(kind)])
  bytes
}

fn walk_of(bytes: [u8]) -> Walk? {
  [ticks, stop, ground, kind] = bytes[8..] else return none
  walk = Walk {
    creature: try Creature.all.get(kind / 2),
    scale: F64.from_bits(try bytes.be64(0)),
    heading: if kind % 2 == 1 { 1 } else { -1 },
    ticks,
    stop,
    ground,
  }

  if walk.is_possible() { walk } else { none }
}
