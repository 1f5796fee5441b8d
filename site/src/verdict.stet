// The panel that says how a painting did.
import browser
import icons { Icon }
import ./game
import ./invite { Invite }
import ./notes { Entry }
import ./outing { Outing, level_count, share_at }
import ./pause
import ./score { Score, Sighting, passing_percent }

pub view Verdict(entry: Entry) {
  live name = entry.walk.creature.label.lower_ascii()
  live buried = entry.buried_parts().map(part => part.name)

  <hgroup role="status">
    <p class="eyebrow">"Figure {game.entries.size}"</p>
    <h2 class="headline">
      if entry.score.is_found() { "You found the {@name}." } else { "The {@name} got away." }
    </h2>
    <p class="lead outlook">{outlook(game.outing, entry)}</p>
  </hgroup>
  <Match score={entry.score}/>
  <Parts sightings={entry.sightings}/>
  if not @buried.is_empty() {
    <small class="buried">"Too much was painted round the {listed(@buried)}."</small>
  }

  <div class="actions" on.mount={pause.drop_presses_in(element)}>
    <div class="side-by-side">
      <button on.click={game.replay()}><Icon name={icons.rotate_ccw}/>"Watch it again"</button>
      if not game.outing.is_over() { <button on.click={game.finish()}>"Finish here"</button> }
    </div>
    // An Enter that's still held from copying the link mustn't press this too.
    <button
      id="go-on"
      class="primary"
      autofocus
      on.click={game.go_on()}
      on.keydown.enter={if event.repeat { event.prevent_default() }}
    >
      if game.outing.is_over() { "See your results" } else { "Next figure" }
    </button>
    // It comes last, so that neither it nor a link to copy by hand pushes that button out of view.
    <Invite trail={game.trail_so_far} defers_to="go-on"/>
  </div>
}

// What this verdict means for the rest of the outing.
fn outlook(outing: Outing, entry: Entry) -> Text {
  if outing.levels_cleared == level_count {
    "That was the deepest level of the forest."
  } else if outing.is_over() {
    "Your last lantern has gone out."
  } else if not entry.score.is_found() {
    "A lantern goes out. You have {outing.lanterns_left()} left."
  } else if outing.is_halfway() {
    "Find the next one too, to clear this level."
  } else {
    "Two in a row. From here, only {share_at(outing.level())}% of the flecks move together."
  }
}

fn listed(names: [Str]) -> Text {
  last = names.size - 1
  if last == 0 { names[0] } else { "{names[..last].join(", ")} and {names[last]}" }
}

expect listed(["legs"]) == "legs" and listed(["head", "neck", "legs"]) == "head, neck and legs"

view Match(score: Score) {
  <div class="match" class.found={score.is_found()}>
    <p><strong>"{score.percent()}%"</strong>" match"</p>
    <small>"{passing_percent}% finds it"</small>
    <div class="gauge" aria-hidden="true">
      <span style.width="{score.percent()}%"></span>
      <i style.left="{passing_percent}%"></i>
    </div>
  </div>
  <dl class="cells">
    <div class="inside"><dt>"Cells painted inside"</dt><dd>{score.inside.with_commas()}</dd></div>
    <div class="outside">
      <dt>"Cells painted outside"</dt><dd>{score.outside.with_commas()}</dd>
    </div>
    <div class="missed"><dt>"Cells left unpainted"</dt><dd>{score.missed.with_commas()}</dd></div>
  </dl>
}

view Parts(sightings: [Sighting]) {
  <ul class="parts" aria-label="Body parts">
    for sighting in sightings key sighting.part {
      <li class.unseen={not sighting.is_seen()}>
        <Icon name={if sighting.is_seen() { icons.eye } else { icons.eye_off }}/>
        {sighting.part.label}
        <span class="sr-only">
          if sighting.is_seen() { " seen" } else { " unseen" }
        </span>
      </li>
    }
  </ul>
}
