import ./best
import ./game
import ./invite { BrowserCopier, Copier }
import ./notes { Entry }
import ./motion { shuffle_for }
import ./outing { Outing }
import ./play { Play }
import ./progress { Progress }
import ./results { Results }
import ./seeds { RandomSeeds, Seeds }
import ./toolbox
import ./walk { Walk }
import ./welcome { Welcome }

// Nothing asks a walk for its figure's shape, except to move its flecks, to score it, to replay it
// once it's scored, and to show how the game works on the first screen.
claim never uses Walk.flesh_at except [shuffle_for, Entry.new, Entry.outline_at, Welcome]
claim never uses Entry.new except [game.reveal_figure]

// Only a reveal moves the outing on, and it does so by the verdict that it has just reached.
claim never uses Outing.record except [game.reveal_figure]

claim before Outing.record(outing, is_found) {
  any Entry.new returned entry {
    entry.level == outing.level() and entry.score.is_found() == is_found
  }
}

// Only an outing of fresh figures can change the best.
claim before best.note(_) { game.origin.is_fresh }
claim never uses Storage.set except [best.note]

with Seeds = RandomSeeds {}
with Copier = BrowserCopier {}

view Page() {
  <div class="app dark" class.reading={game.phase == :results} on.keydown={toolbox.hear(event)}>
    <header class="bar">
      <h1>"Only When They " <em>"Move"</em></h1>
      if game.phase is not :welcome | :results { <Progress outing={game.outing}/> }
    </header>
    if game.phase == :welcome {
      <Welcome/>
    } else if game.phase == :results {
      <Results/>
    } else {
      <Play/>
    }
  </div>
}
