// The course of an outing: watch a figure, paint it, see the verdict, and go on to the next.
import router
import ./easel
import ./forest
import ./journal { Entry }
import ./outing { Outing, share_at }
import ./trail

pub type Phase = welcome | watching | painting | revealed

pub var phase = Phase.welcome
pub var outing = Outing()
pub var entries = List<Entry>()

// Picks the figures. A link can name one, so that two people meet the same figures.
pub var seed = router.query("forest")?.to_int() else forest.fresh_seed()

pub fn begin() {
  @outing = Outing()
  @entries = []
  next_figure()
}

fn next_figure() {
  easel.reset()
  forest.place(trail.walk_for(@seed, @entries.size))
  @phase = :watching
}

task watch {
  run while @phase == :watching

  // The eyes need a moment to get from the button to the clearing.
  await sleep(1200ms)
  await forest.play(share_at(@outing.level()))
  easel.open()
  @phase = :painting
}

// This runs on for a moment, so that a double click can't skip the verdict.
pub action reveal_figure() {
  skip if running

  if @phase != :painting { return }
  easel.close()
  entry = Entry(forest.walk, @outing.level(), easel.painting)
  @outing.record(entry.score.is_found())
  @entries.push(entry)
  @phase = :revealed
  await sleep(500ms)
}

// The walk can be seen again only once it has been scored.
pub action replay() {
  restart if running

  if @phase != :revealed { return }
  entry = @entries.last() else return
  forest.place(entry.walk)
  await forest.play(share_at(entry.level))
}

pub fn go_on() {
  if @phase != :revealed or reveal_figure.running { return }
  replay.stop()
  if @outing.is_over() { @phase = :welcome } else { next_figure() }
}
