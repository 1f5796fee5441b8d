// The screen on which a figure is watched, painted and revealed.
import ./clearing { Clearing }
import ./easel
import ./forest
import ./game
import ./marks { Marks }
import ./outing { share_at }
import ./surface { Surface }
import ./toolbox { Toolbox }
import ./unkept { Unkept }
import ./verdict { Verdict }

pub view Play() {
  live revealed = if game.phase == :revealed { game.entries.last() } else { none }
  live marks = match @revealed {
    some(entry) if game.replay.running => Marks.spotlight(entry.outline_at(forest.tick))
    some(entry) => Marks.verdict(entry.painting, entry.outline)
    none => Marks.paint(easel.painting)
  }

  <main class="scene">
    <Clearing marks={@marks}>
      if @revealed is none { <Surface/> }
    </Clearing>
    // A button ends the stroke that's being made, which mustn't keep a palm's paint.
    <section class="panel" on.pointerdown={if event.pen { easel.take_back_palm() }}>
      <Unkept/>
      if @revealed is some(entry) { <Verdict entry={entry}/> } else { <Prompt/> }
    </section>
  </main>
}

view Prompt() {
  live share = share_at(game.outing.level())

  <hgroup class="prompt" role="status">
    <p class="eyebrow">"Figure {game.entries.size + 1}"</p>
    if game.phase == :watching {
      <h2 class="headline">"Watch…"</h2>
      <p class="lead">
        if @share == 100 {
          "All of its flecks move together. It walks only once, so remember where it stops."
        } else {
          "Only {@share}% of its flecks move together. Look for a drift in the rustling."
        }
      </p>
    } else {
      <h2 class="headline">"It has stopped."</h2>
      <p class="lead">
        "Paint where it's standing now. Paint that lands outside it counts against you."
      </p>
    }
  </hgroup>
  if game.is_back_at_figure {
    <small class="notice" role="status">
      "You left before this figure was revealed. It walks only once, so it has already stopped, and your painting starts blank."
    </small>
  }
  <Toolbox/>
  <div class="actions">
    <small class="keys">
      "No mouse? Hold " <kbd>"Space"</kbd> " and use the arrows."
    </small>
    <button
      class.primary={not easel.painting.is_blank()}
      disabled={game.phase != :painting}
      on.click={game.reveal_figure()}
    >
      if game.phase == :painting and easel.painting.is_blank() { "I saw nothing" } else { "Reveal" }
    </button>
  </div>
}
