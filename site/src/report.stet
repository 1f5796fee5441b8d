// What an outing showed, which the results give at its end and the journal gives again.
import ./chart { Chart }
import ./marks { Marks, Overlay }
import ./notes { Entry, tallies }
import ./outing { Outing, level_count, share_at }
import ./score { Sighting, seen_percent, surround_reach }

// The children go under the result.
pub view Report(outing: Outing, entries: [Entry], children: view()) {
  <Threshold outing={outing}>children()</Threshold>
  <UnseenParts sightings={entries.flat_map(entry => entry.sightings)}/>
  <Chart attempts={outing.attempts}/>
  <FieldNotes entries={entries}/>
}

view Threshold(outing: Outing, children: view()) {
  <section class="box threshold">
    <h2 tabindex="-1" autofocus>"The least shared motion you need"</h2>
    if outing.least_share() is some(share) {
      <strong>"{share}%"</strong>
      <p class="lead">
        "You found two figures in a row with {share}% of their flecks moving together. {beyond(outing)}"
      </p>
      if share == share_at(0) {
        <small>"Lucky guesses can clear the first level, so this result may be luck."</small>
      }
    } else {
      <strong class="unmeasured">"Not measured yet"</strong>
      <p class="lead">
        "That takes two finds in a row. Try painting the body first, before its place fades from memory."
      </p>
    }
    children()
  </section>
}

// What's known about the level after the last one that was cleared.
fn beyond(outing: Outing) -> Text {
  if outing.levels_cleared == level_count { return "The forest has nothing fainter." }
  share = share_at(outing.level())
  tried = outing.attempts.filter(attempt => attempt.level == outing.level())
  if tried.is_empty() { return "You haven't tried {share}%, so you may need less." }
  "At {share}%, you found {tried.count(attempt => attempt.is_found)} of {tried.size}."
}

pub view UnseenParts(sightings: [Sighting]) {
  <section class="box unseen-parts">
    <h2>"What went unseen"</h2>
    <dl class="tallies">
      for tally in tallies(sightings) {
        <div>
          <dt>{tally.part.label}</dt>
          <dd>
            <span class="gauge"><span style.width="{tally.unseen_percent()}%"></span></span>
            "{tally.unseen} of {tally.shown}"
          </dd>
        </div>
      }
    </dl>
    <small>
      "A part is unseen if under {seen_percent}% of it was painted, or if the paint was far more off the figure than on it. "
      "It's also unseen if too much was painted round it: a part has to be painted at least twice as fully as the ground within {surround_reach} cells of it."
    </small>
  </section>
}

view FieldNotes(entries: [Entry]) {
  <section class="notes">
    <header>
      <h2>"Field notes"</h2>
      <p class="key">
        <span class="inside">"Painted inside"</span>
        <span class="outside">"Painted outside"</span>
        <span class="missed">"Left unpainted"</span>
      </p>
    </header>
    <ol>
      for i, entry in entries key i { <Note entry={entry}/> }
    </ol>
  </section>
}

view Note(entry: Entry) {
  live unseen = entry.unseen_parts().map(part => part.name)
  live outcome = if entry.score.is_found() { "found" } else { "got away" }

  <li>
    <Overlay
      marks={Marks.verdict(entry.painting, entry.outline)}
      cell_pixels={3}
      aria-hidden="true"
    />
    <h3>"{entry.walk.creature.label}, {@outcome}"</h3>
    <small>"{entry.score.percent()}% match, at {share_at(entry.level)}% motion"</small>
    if @unseen.is_empty() {
      <small>"Every part seen"</small>
    } else {
      <small class="unseen">"Unseen: {@unseen.join(", ")}"</small>
    }
  </li>
}
