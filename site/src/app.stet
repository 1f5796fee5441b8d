import ./game
import ./play { Play }
import ./progress { Progress }
import ./toolbox
import ./welcome { Welcome }

view Page() {
  <div class="app dark" on.keydown={toolbox.hear(event)}>
    <header class="bar">
      <h1>"Only When They " <em>"Move"</em></h1>
      if game.phase != :welcome { <Progress outing={game.outing}/> }
    </header>
    if game.phase == :welcome { <Welcome/> } else { <Play/> }
  </div>
}
