// What the pool of the latest outings shows: the usual need, and the finds that it comes from.
import ./journal
import ./outing { level_count, share_at }
import ./pool { Pool, least_outings, least_tries }

// It goes wherever the best does.
pub view UsualLine() {
  if journal.pool.usual_need() is some(need) {
    <small class="usual">"Your usual need is {need.label()}."</small>
  }
}

pub view UsualNeed(pool: Pool, children: view()) {
  <section class="box threshold">
    <h2>"Your usual need"</h2>
    if pool.usual_need() is some(need) {
      <strong>
        "{need.share}%"
        if need.is_bound { <span>" or less"</span> }
      </strong>
      <p class="lead">
        "That's how many of a figure's flecks have to move together for you to find it two times in three. {basis(pool, need.is_bound)}"
      </p>
    } else {
      <strong class="unmeasured">"Not measured yet"</strong>
      <p class="lead">{lacking(pool)}</p>
    }
    children()
    <small>
      "A level is held if you tried at least {least_tries} figures there, and found at least two thirds of them."
    </small>
  </section>
}

// Where a measured need comes from.
fn basis(pool: Pool, is_bound: Bool) -> Text {
  level = pool.deepest_held() else panic("a need is measured only if a level is held")
  held = "The deepest level that you hold is {share_at(level)}%"
  if level + 1 == level_count {
    "{held}, and the forest has nothing fainter."
  } else if is_bound {
    "{held}, and you've had under {least_tries} tries at {share_at(level + 1)}%."
  } else {
    "{held}, and this is where your finds fall to two in three on the way to {share_at(level + 1)}%."
  }
}

fn lacking(pool: Pool) -> Text {
  var reasons = List<Text>()
  if pool.outing_count < least_outings {
    reasons.push("It takes {least_outings} outings, and you have {pool.outing_count}.")
  }

  if pool.deepest_held() is none {
    reasons.push("It takes a held level, and you have none yet.")
  }

  reasons.join(" ")
}

pub view Rates(pool: Pool) {
  <section class="box rates">
    <h2>"Found at each level"</h2>
    <dl class="tallies">
      for level, rate in pool.rates key level {
        <div class.held={rate.is_held()}>
          <dt>"{share_at(level)}%"</dt>
          <dd>
            <span class="gauge">
              if rate.tried > 0 { <span style.width="{100 * rate.found / rate.tried}%"></span> }
            </span>
            if rate.tried > 0 { "{rate.found} of {rate.tried}" } else { "Not tried" }
            if rate.is_held() { <span class="sr-only">", held"</span> }
          </dd>
        </div>
      }
    </dl>
    <small>"Figures found, out of those tried. A gold bar is a held level."</small>
  </section>
}
