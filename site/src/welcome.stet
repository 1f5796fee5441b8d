// The first screen, where creatures parade past to show how the forest works.
import icons { Icon }
import ./best_line { BestLine }
import ./clearing { Clearing }
import ./forest
import ./game
import ./journal_screen { JournalButton }
import ./marks { Marks }
import ./outing { share_at }
import ./seeds { Seeds }
import ./trail
import ./usual { UsualLine }

// This outlasts the screen, so that it stays frozen after a visit to the journal.
var is_frozen = Window.matches_media("(prefers-reduced-motion: reduce)")

pub view Welcome() {
  var seed = Seeds.fresh()
  var figures_shown = 0
  var is_lit = false

  live marks = if @is_lit {
    Marks.spotlight(forest.walk.outline_at(forest.tick))
  } else {
    Marks.blank
  }

  // The figure is lit only after a pause, so that it's first seen to vanish.
  fn light_up() {
    await sleep(1500ms)
    @is_lit = true
  }

  task parade {
    restart on @is_frozen

    if @is_frozen {
      await light_up()
      return
    }

    loop {
      @is_lit = false
      if forest.has_stopped {
        @figures_shown += 1
        forest.place(trail.walk_for(@seed, @figures_shown))
      }

      if forest.tick == 0 { await sleep(800ms) }
      await forest.play(100)
      await light_up()
      await sleep(2s)
    }
  }

  <main class="scene">
    <Clearing marks={@marks}>
      if @is_lit {
        <p class="caption">"A {forest.walk.creature.label.lower_ascii()}, standing still"</p>
      }
    </Clearing>
    <section class="panel">
      if game.loss is some(loss) {
        <p class="notice" role="alert" tabindex="-1" autofocus>{loss.reason}</p>
      }
      <h2 class="headline">"Something is standing in this moss."</h2>
      // Someone who has an outing to carry on knows how to play, and needs the room.
      if game.to_carry_on is some(left) {
        <p id="left-at">
          "You left an outing on figure {left.bookmark.figures_met}, at {share_at(left.level())}% shared motion."
        </p>
      } else {
        <p class="lead">
          "It matches the forest speckle for speckle, so no screenshot can show it. It exists only while it moves."
        </p>
        <ol class="steps">
          <li><b>"Watch"</b>" it walk a few steps."</li>
          <li><b>"Paint"</b>" where it stopped, antlers and all."</li>
          <li><b>"Go deeper,"</b>" where fewer flecks move together."</li>
        </ol>
      }
      <div class="actions">
        <BestLine unit=" shared motion"/>
        <UsualLine/>
        // The warning goes wherever the main button does, so nobody comes to that unwarned.
        <div class="way-in">
          <small>"Deeper levels fill the picture with a fine flicker."</small>
          if game.to_carry_on is none {
            <button class="primary" on.click={game.begin()}>"Enter the forest"</button>
          } else {
            <button class="primary" aria-describedby="left-at" on.click={game.carry_on()}>
              "Carry on"
            </button>
          }
        </div>
        if game.to_carry_on is not none {
          <small class="ends">"“Enter the forest” ends that outing, and begins a new one."</small>
          <button on.click={game.begin()}>"Enter the forest"</button>
        }
        <div class="side-by-side">
          <button on.click={@is_frozen = not @is_frozen}>
            if @is_frozen {
              <Icon name={icons.play}/>"Let it move"
            } else {
              <Icon name={icons.pause}/>"Freeze it"
            }
          </button>
          <JournalButton/>
        </div>
      </div>
      <small>"Two finds in a row clear a level, and three misses end the outing."</small>
    </section>
  </main>
}
