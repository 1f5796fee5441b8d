// The ladder of levels and the lanterns, in the top bar.
import icons { Icon }
import ./outing { Level, Outing, lantern_count, level_count, share_at }

// How many of the two finds that clear a level have been made.
fn finds_at(outing: Outing, level: Level) -> Int {
  if level < outing.levels_cleared { return 2 }
  if level == outing.levels_cleared and outing.is_halfway() { 1 } else { 0 }
}

pub view Progress(outing: Outing) {
  <div class="progress">
    <small id="ladder-title">"Shared motion"</small>
    <ol class="ladder" aria-labelledby="ladder-title">
      for level in 0..level_count {
        <li aria-current={if level == outing.level() { "step" } else { none }}>
          <span>"{share_at(level)}%"</span>
          for find in 0..2 { <i class.filled={find < finds_at(outing, level)}></i> }
        </li>
      }
    </ol>
    <div
      class="lanterns"
      role="img"
      aria-label="{outing.lanterns_left().with_noun("lantern", "lanterns")} left"
    >
      for lantern in 0..lantern_count {
        <Icon name={icons.flame} class.burning={lantern < outing.lanterns_left()}/>
      }
    </div>
  </div>
}
