import storage
import widgets/dialog
import ./best
import ./game
import ./invite { BrowserCopier, Copier }
import ./journal
import ./journal_screen { Journal }
import ./kept { Kept }
import ./motion { shuffle_for }
import ./notes { Entry, judge }
import ./outing { Outing }
import ./play { Play }
import ./progress { Progress }
import ./results { Results }
import ./seeds { RandomSeeds, Seeds }
import ./toolbox
import ./walk { Walk }
import ./welcome { Welcome }

// Nothing asks a walk for its figure's shape, except to move its flecks, to score it, to check its
// saved score, to replay it once it's scored, and to show how the game works on the first screen.
claim never uses Walk.flesh_at except [shuffle_for, Entry.new, Kept.of, Entry.outline_at, Welcome]
claim never uses Entry.new except [judge, Kept.entries]

// Only a reveal moves the outing on, and `judge` does so by the verdict that it has just reached.
// Kept has its own claims about an outing that's read back.
claim never uses Outing.record except [judge, Kept.of]
claim never uses judge except [game.reveal_figure]

// Only an outing of fresh figures can change the best or the journal.
claim before best.note(_) { game.origin.is_fresh }
claim before best.save_if_refused() { game.origin.is_fresh }
claim before journal.begin(seed) { game.origin.is_fresh and game.origin.trail == :seeded(seed) }
claim before journal.save(_, _) { game.origin.is_fresh }
claim never uses journal.save except [game.save]
claim never uses Storage.set except [best.note, best.save_if_refused, journal.save, journal.clear]

// A tab scores nothing unless it has just found that no other has taken its outing.
claim before judge(_, _, _) { journal.let_go_if_lost returned none }
claim before best.note(_) { journal.let_go_if_lost returned none }

// The journal is never cleared unasked.
claim before journal.clear() { dialog.confirm returned true }

with Seeds = RandomSeeds {}
with Copier = BrowserCopier {}

view Page() {
  live other_tabs = storage.watch(journal.prefix, on.outside_change: game.hear_other_tab())

  // A tab that was frozen, or that Back has brought again, has missed what the others wrote.
  task catch_up {
    loop {
      await Window.wait_for(["visibilitychange", "pageshow"])
      game.hear_other_tab()
    }
  }

  <div
    class="app dark"
    class.reading={game.phase == :results or journal_screen.is_open}
    on.keydown={toolbox.hear(event)}
  >
    <header class="bar">
      <h1>"Only When They " <em>"Move"</em></h1>
      if game.phase is not :welcome | :results { <Progress outing={game.outing}/> }
    </header>
    if journal_screen.is_open {
      <Journal/>
    } else if game.phase == :welcome {
      <Welcome/>
    } else if game.phase == :results {
      <Results/>
    } else {
      <Play/>
    }
  </div>
}
