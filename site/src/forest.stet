// The carpet that's on the screen, and the playing of walks on it.
import random
import ./carpet { Carpet }
import ./motion
import ./outing { Share }
import ./walk { Walk }

// A tick lasts a whole number of frames, which keeps the pace even. That makes about 20 a second.
const shortest_tick_ms = 46.0

pub var carpet = Carpet(fresh_seed())

// How far the latest walk has got.
pub var tick = 0

pub fn fresh_seed() -> Int { Random.below(1_000_000_000_000) }

// Plays a walk from the tick `from` to its end. No tick is ever skipped, since that would lose
// shared motion, so a slow device slows the walk and a hidden tab pauses it.
pub fn play(walk: Walk, share: Share, from: Int = 0) {
  var rng = random.new(fresh_seed())
  @tick = from
  var last_tick = await Window.next_frame()
  while @tick < walk.ticks {
    now = await Window.next_frame()
    if now - last_tick < shortest_tick_ms { continue }
    last_tick = now
    @carpet.rearrange(motion.shuffle_for(walk, @tick, share, edit rng))
    @tick += 1
  }
}
