// The journal, which lists the player's outings and says what they show together.
import fields
import icons { Icon }
import locale
import extra/data_table
import widgets/dialog
import ./best_line { BestLine }
import ./chart { History }
import ./game
import ./invite { Invite }
import ./journal { Listed, listed_count }
import ./kept { Kept }
import ./pool { pooled, pooled_count }
import ./report { Report, UnseenParts }
import ./usual { Rates, UsualLine, UsualNeed }

// It lies over the first screen or the results, which are still there when it's closed.
pub var is_open = false

pub view JournalButton() {
  <button id="open-journal" on.click={@is_open = true}>
    <Icon name={icons.notebook_text}/>"Journal"
  </button>
}

fn close() {
  @is_open = false
  Window.focus("open-journal")
}

fn carry_on() {
  game.carry_on()
  if game.phase is :painting | :revealed { @is_open = false }
}

action ask_to_clear() {
  skip if running

  is_sure = await dialog.confirm(
    "Clear the journal?",
    detail: "This removes every outing, even an unfinished one, and can't be undone. Your best stays.",
    accept: "Clear it",
    decline: "Keep it",
    is_destructive: true,
  )

  if is_sure { journal.clear() }
}

pub view Journal() {
  var chosen: Listed? = none
  live sightings =
    pooled(journal.outings).flat_map(it => { it.kept.entries().flat_map(entry => entry.sightings) })

  fn put_back(number: Int) {
    @chosen = none
    Window.focus("outing-{number}")
  }

  if @chosen is some(listed) {
    <main class="results journal">
      <header>
        <h2 class="headline">"Your outing of {locale.date(listed.kept.saved.day)}"</h2>
        <button on.click={put_back(listed.number)}>
          <Icon name={icons.arrow_left}/>"Back to the journal"
        </button>
      </header>
      <PastResults kept={listed.kept}/>
    </main>
  } else {
    <main class="results journal">
      <header>
        <hgroup>
          <h2 class="headline" tabindex="-1" autofocus>"Your journal"</h2>
          <p class="lead">
            "One outing is a poor measure, so this pools every figure of your latest {pooled_count}."
          </p>
        </hgroup>
        <button on.click={close()}><Icon name={icons.arrow_left}/>"Back"</button>
      </header>
      <UsualNeed pool={journal.pool}><BestLine/></UsualNeed>
      if not journal.outings.is_empty() {
        <Rates pool={journal.pool}/>
        <UnseenParts sightings={@sightings}/>
        <History outings={journal.outings.map(it => it.kept.outing).reversed()}/>
      }
      <Outings on.choose={@chosen = journal.outings.first_where(it => it.number == value)}/>
    </main>
  }
}

view PastResults(kept: Kept) {
  live entries = kept.entries()

  <Report outing={kept.outing} entries={@entries}>
    <BestLine/>
    <UsualLine/>
    <div class="actions"><Invite trail={:seeded(kept.saved.seed)}/></div>
  </Report>
}

data Row { number: Int, day: Text, share: Text, found: Text, is_unfinished: Bool }
Row is fields.Fields

fn row_of(listed: Listed, unfinished: Int?) -> Row {
  outing = listed.kept.outing
  Row {
    number: listed.number,
    day: locale.date(listed.kept.saved.day),
    share: outing.least_share().map(share => "{share}%") else "Not measured",
    found: "{outing.attempts.count(it => it.is_found)} of {outing.attempts.size}",
    is_unfinished: listed.number == unfinished,
  }
}

view Outings(on.choose: Int) {
  live rows = journal.outings.map(it => row_of(it, journal.unfinished?.bookmark.number))
  live columns = [
    data_table.column("day", "Began", sortable: false),
    data_table.column("share", "Result", sortable: false),
    data_table.column("found", "Found", sortable: false),
    data_table.actions_column("Open", width: 92),
  ]

  live table = data_table.table(@rows, row => "{row.number}", @columns)

  <section class="box outings">
    <h2>"Your outings"</h2>
    if @rows.is_empty() {
      <p class="lead">"There are none yet. An outing is noted here at its first reveal."</p>
    } else {
      <data_table.Table table={@table} label="Your outings, newest first" cards={false}>
        view cell(row, field) {
          match field {
            "day" => {
              <span>"{row.day} "</span>
              if row.is_unfinished { <span class="badge">"Unfinished"</span> }
            }
            "share" | "found" => "{@table.cell_text(row, field)}"
            else => if not row.is_unfinished {
              <button
                id="outing-{row.number}"
                aria-label="Results of {row.day}: {row.share}, {row.found} found"
                on.click={on.choose(row.number)}
              >
                "Results"
              </button>
            } else if game.to_carry_on is not none {
              <button class="primary" on.click={carry_on()}>"Carry on"</button>
            }
          }
        }
      </data_table.Table>
    }
    <footer>
      <small>"The latest {listed_count} are kept, in this browser. Linked forests aren't."</small>
      <button on.click={ask_to_clear()}><Icon name={icons.trash_2}/>"Clear the journal"</button>
    </footer>
    <dialog.ConfirmDialog/>
  </section>
}
