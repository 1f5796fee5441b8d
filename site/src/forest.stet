// The carpet that's on the screen, and the playing of walks on it.
import random
import ./carpet { Carpet }
import ./motion
import ./outing { Share }
import ./seeds { Seeds }
import ./trail
import ./walk { Walk }

// A tick lasts a whole number of frames, which keeps the pace even. That makes about 20 a second.
const shortest_tick_ms = 46.0

pub var carpet = Carpet(Seeds.fresh())

// The figure that's in the clearing, and how far its walk has got.
pub var walk = trail.walk_for(Seeds.fresh(), 0)
pub var tick = 0

pub live has_stopped = @tick >= @walk.ticks

// Puts a figure at the start of its walk, which doesn't disturb a single fleck.
pub fn place(next: Walk) {
  @walk = next
  @tick = 0
}

// Puts a figure where its walk ends, as if it had been played. No fleck moves.
pub fn place_stopped(next: Walk) {
  @walk = next
  @tick = next.ticks
}

// Plays the rest of the walk. No tick is ever skipped, since that would lose shared motion, so a
// slow device slows the walk and a hidden tab pauses it.
pub fn play(share: Share) {
  var rng = random.new(Seeds.fresh())
  var last_tick = await Window.next_frame()
  while not @has_stopped {
    now = await Window.next_frame()
    if now - last_tick < shortest_tick_ms { continue }
    last_tick = now
    @carpet.rearrange(motion.shuffle_for(@walk, @tick, share, edit rng))
    @tick += 1
  }
}
