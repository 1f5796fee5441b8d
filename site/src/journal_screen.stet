// The journal, which lists the player's outings and says what they show together.
import icons { Icon }
import locale
import widgets/dialog
import ./best_line { BestLine }
import ./chart { History }
import ./game
import ./invite { Invite }
import ./journal { Listed, listed_count }
import ./kept { Kept }
import ./pool { pooled, pooled_count }
import ./report { Report, UnseenParts }
import ./usual { Rates, UsualLine, UsualNeed }

// It lies over the first screen or the results, which are still there when it's closed.
pub var is_open = false

pub view JournalButton() {
  <button id="open-journal" on.click={@is_open = true}>
    <Icon name={icons.notebook_text}/>"Journal"
  </button>
}

fn close() {
  @is_open = false
  Window.focus("open-journal")
}

fn carry_on() {
  game.carry_on()
  if game.phase is :painting | :revealed { @is_open = false }
}

action ask_to_clear() {
  skip if running

  is_sure = await dialog.confirm(
    "Clear the journal?",
    detail: "This removes every outing, even an unfinished one, and can't be undone. Your best stays.",
    accept: "Clear it",
    decline: "Keep it",
    is_destructive: true,
  )

  if is_sure { journal.clear() }
}

pub view Journal() {
  var chosen: Listed? = none
  live sightings =
    pooled(journal.outings).flat_map(it => { it.kept.entries().flat_map(entry => entry.sightings) })

  fn put_back(number: Int) {
    @chosen = none
    Window.focus("outing-{number}")
  }

  if @chosen is some(listed) {
    <main class="results journal">
      <header>
        <h2 class="headline">"Your outing of {locale.date(listed.kept.saved.day)}"</h2>
        <button on.click={put_back(listed.number)}>
          <Icon name={icons.arrow_left}/>"Back to the journal"
        </button>
      </header>
      <PastResults kept={listed.kept}/>
    </main>
  } else {
    <main class="results journal">
      <header>
        <hgroup>
          <h2 class="headline" tabindex="-1" autofocus>"Your journal"</h2>
          <p class="lead">
            "One outing is a poor measure, so this pools every figure of your latest {pooled_count}."
          </p>
        </hgroup>
        <button on.click={close()}><Icon name={icons.arrow_left}/>"Back"</button>
      </header>
      <UsualNeed pool={journal.pool}><BestLine/></UsualNeed>
      if not journal.outings.is_empty() {
        <Rates pool={journal.pool}/>
        <UnseenParts sightings={@sightings}/>
        <History outings={journal.outings.map(it => it.kept.outing).reversed()}/>
      }
      <Outings on.choose={@chosen = journal.outings.first_where(it => it.number == value)}/>
    </main>
  }
}

view PastResults(kept: Kept) {
  live entries = kept.entries()

  <Report outing={kept.outing} entries={@entries}>
    <BestLine/>
    <UsualLine/>
    <div class="actions"><Invite trail={:seeded(kept.saved.seed)}/></div>
  </Report>
}

const list_label = "Your outings, newest first"

view Outings(on.choose: Int) {
  <section class="box outings">
    <h2>"Your outings"</h2>
    if journal.outings.is_empty() {
      <p class="lead">"There are none yet. An outing is noted here at its first reveal."</p>
    } else {
      // It takes the focus so that the keys can scroll a list that's too wide.
      <div class="scroller" role="region" tabindex="0" aria-label={list_label}>
        <table aria-label={list_label}>
          <thead>
            <tr>
              <th scope="col">"Began"</th>
              <th scope="col">"Result"</th>
              <th scope="col">"Found"</th>
              <th scope="col"><span class="sr-only">"Open"</span></th>
            </tr>
          </thead>
          <tbody>
            for listed in journal.outings {
              <Row listed={listed} on.choose={on.choose(listed.number)}/>
            }
          </tbody>
        </table>
      </div>
    }
    <footer>
      <small>"The latest {listed_count} are kept, in this browser. Linked forests aren't."</small>
      <button on.click={ask_to_clear()}><Icon name={icons.trash_2}/>"Clear the journal"</button>
    </footer>
    <dialog.ConfirmDialog/>
  </section>
}

view Row(listed: Listed, on.choose) {
  outing = listed.kept.outing
  day = locale.date(listed.kept.saved.day)
  share = outing.least_share().map(it => "{it}%") else "Not measured"
  found = "{outing.attempts.count(it => it.is_found)} of {outing.attempts.size}"
  is_unfinished = listed.number == journal.unfinished?.bookmark.number

  <tr>
    <td>
      <span class="day">"{day} "</span>
      if is_unfinished { <span class="badge">"Unfinished"</span> }
    </td>
    <td>{share}</td>
    <td>{found}</td>
    <td>
      if not is_unfinished {
        <button
          id="outing-{listed.number}"
          aria-label="Results of {day}: {share}, {found} found"
          on.click={on.choose()}
        >
          "Results"
        </button>
      } else if game.to_carry_on is not none {
        <button class="primary" on.click={carry_on()}>"Carry on"</button>
      }
    </td>
  </tr>
}
