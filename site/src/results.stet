// The last screen, which says what the outing showed about the player's eyes.
import ./best_line { BestLine }
import ./game
import ./invite { Invite }
import ./journal
import ./journal_screen { JournalButton }
import ./report { Report }
import ./unkept { Unkept }
import ./usual { UsualLine }

pub view Results() {
  <main class="results">
    <Report outing={game.outing} entries={game.entries}>
      <Unkept/>
      if not game.origin.is_fresh {
        <small>"A linked forest doesn't count toward your best."</small>
      }
      <BestLine/>
      <UsualLine/>
      <div class="actions">
        if journal.unfinished is not none {
          <small class="ends">
            "“Go in again” ends your unfinished outing, and begins a new one."
          </small>
        }
        // The second half of a double click that opened the results mustn't close them. They need
        // no pause, as a verdict does: this never takes the focus, so no key can press it unseen.
        <button class="primary" on.click={if event.click_count < 2 { game.begin() }}>
          "Go in again"
        </button>
        <JournalButton/>
        <Invite trail={game.origin.trail}/>
      </div>
    </Report>
  </main>
}
