import ./game
import ./play { Play }
import ./toolbox
import ./welcome { Welcome }

view Page() {
  <div class="app dark" on.keydown={toolbox.hear(event)}>
    <header class="bar">
      <h1>"Only When They " <em>"Move"</em></h1>
    </header>
    if game.phase == :welcome { <Welcome/> } else { <Play/> }
  </div>
}
