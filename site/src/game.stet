// The course of an outing: watch a figure, paint it, see the verdict, and go on to the next.
import router
import ./best
import ./easel
import ./forest
import ./invite
import ./journal { Loss }
import ./link
import ./notes { Entry, judge }
import ./origin { Origin }
import ./outing { Attempt, Outing, share_at }
import ./pause
import ./seeds { Seeds }
import ./trail

pub type Phase = welcome | watching | painting | revealed | results

pub var phase = Phase.welcome
pub var outing = Outing()
pub var entries = List<Entry>()
pub var origin = Origin.of_link(router.query("forest"))

// Whether the player left this figure before its reveal, and has come back to it.
pub var is_back_at_figure = false

// Why this tab was sent back to the first screen.
pub var loss: Loss? = none

// The journal's unfinished outing, except on a link's page, which never offers "Carry on".
pub live to_carry_on = if @origin.is_fresh { journal.unfinished } else { none }

// What the link on a verdict sets.
pub live trail_so_far = @origin.trail_so_far(@entries.map(entry => entry.walk))

// The player paints the figure that will be scored, and its flecks have gone all the way.
tested claim if @phase == :painting {
  forest.walk == @origin.trail.walk(@entries.size) and forest.tick == forest.walk.ticks
}

// The ladder and the results tell of the same figures, with the same verdicts.
tested claim @outing.attempts
  == @entries.map(entry => Attempt { level: entry.level, is_found: entry.score.is_found() })

// A link, read back, sets the figures that have been revealed, at a verdict and on the results.
tested claim if @phase is :revealed | :results {
  sent = if @phase == :revealed { @trail_so_far } else { @origin.trail }
  link.trail_of(link.code_of(sent)) is some(theirs)
    and every i, entry in @entries { theirs.walk(i) == entry.walk }
}

// What's saved is never behind the screen, so coming back gives nothing.
tested claim if @origin.is_fresh and @phase is not :welcome | :results and not @outing.is_over() {
  match journal.unfinished {
    none => journal.has_failed
    some(left) => left.outing() == @outing and left.is_at_verdict() == (@phase == :revealed)
  }
}

pub fn begin() {
  save_before_leaving_results()

  // The player has seen where this forest's figures stop, so a second outing gets new ones.
  if @phase == :results or @loss is not none { @origin = Origin.fresh() }
  if @phase == :results { invite.drop_from_address() }
  @loss = none
  @outing = Outing()
  @entries = []
  if @origin.is_fresh and @origin.trail is :seeded(seed) { journal.begin(seed) }
  next_figure()
}

pub fn carry_on() {
  if not @origin.is_fresh { return }
  save_before_leaving_results()
  left = journal.take_over() else return
  @origin = Origin.of_unfinished(left)
  @loss = none
  @outing = left.outing()
  @entries = left.entries()
  @is_back_at_figure = not left.is_at_verdict()
  easel.reset()
  forest.place_stopped(@origin.trail.walk(left.bookmark.figures_met - 1))
  if @is_back_at_figure { easel.open() }
  move_to(if @is_back_at_figure { :painting } else { :revealed })
}

pub fn hear_other_tab() {
  journal.read_again()
  _ = leave_if_lost()
}

// Goes back to the first screen, and returns true, if another tab has taken this one's outing.
fn leave_if_lost() -> Bool {
  @loss = some(journal.let_go_if_lost() else return false)
  replay.stop()
  easel.close()

  // The first screen would otherwise go on with the outing's own figure, and light it up.
  forest.place(trail.walk_for(Seeds.fresh(), 0))
  @phase = :welcome
  true
}

// Each step of a fresh outing is saved before it shows, so leaving can't take it back.
fn move_to(next: Phase) {
  @phase = next
  save()
}

// This is the last chance for an outing whose end the browser has refused.
fn save_before_leaving_results() {
  if @phase == :results { save() }
}

fn save() {
  // No step tries to save the outing and leaves a refused best untried.
  claim before journal.save(_, _) { best.save_if_refused called }

  if not @origin.is_fresh { return }
  best.save_if_refused()
  journal.save(@entries, match @phase {
    :watching | :painting => :next_figure
    :revealed if not @outing.is_over() => :verdict
    else => :end
  })
}

fn next_figure() {
  replay.stop()
  easel.reset()
  forest.place(@origin.trail.walk(@entries.size))
  @is_back_at_figure = false
  move_to(:watching)
}

task watch {
  run while @phase == :watching

  // The eyes need a moment to get from the button to the clearing.
  await sleep(1200ms)
  await forest.play(share_at(@outing.level()))
  easel.open()
  @phase = :painting
}

pub fn reveal_figure() {
  if @phase != :painting or leave_if_lost() { return }
  easel.close()
  @entries.push(judge(edit @outing, forest.walk, easel.painting))
  if @origin.is_fresh and @outing.least_share() is some(share) { best.note(share) }
  move_to(:revealed)
  pause.start()
}

// The walk can be seen again only once it has been scored.
pub action replay() {
  restart if running

  if @phase != :revealed { return }
  entry = @entries.last() else return
  forest.place(entry.walk)
  await forest.play(share_at(entry.level))
}

pub fn go_on() {
  if @phase != :revealed or leave_if_lost() { return }
  if @outing.is_over() { finish() } else { next_figure() }
}

pub fn finish() {
  if @phase != :revealed or leave_if_lost() { return }
  replay.stop()
  move_to(:results)
}
