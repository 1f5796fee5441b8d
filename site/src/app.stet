import ./game
import ./play { Play }
import ./progress { Progress }
import ./results { Results }
import ./seeds { RandomSeeds, Seeds }
import ./toolbox
import ./welcome { Welcome }

with Seeds = RandomSeeds {}

view Page() {
  <div class="app dark" class.reading={game.phase == :results} on.keydown={toolbox.hear(event)}>
    <header class="bar">
      <h1>"Only When They " <em>"Move"</em></h1>
      if game.phase is not :welcome | :results { <Progress outing={game.outing}/> }
    </header>
    if game.phase == :welcome {
      <Welcome/>
    } else if game.phase == :results {
      <Results/>
    } else {
      <Play/>
    }
  </div>
}
