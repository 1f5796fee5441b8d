// The chart of an outing, with a mark for each figure at the level where it was met.
import ./outing { Attempt, Level, level_count, share_at }

const width = 320
const left = 40
const row_height = 28

fn y_of(level: Level) -> Int { row_height / 2 + level * row_height }

// A short outing is spaced as if it had eight figures, so that its marks stay together.
fn x_of(number: Int, count: Int) -> Int {
  left + (2 * number + 1) * (width - left) / (2 * max(count, 8))
}

fn line_through(attempts: [Attempt]) -> Text {
  List.filled_by(attempts.size, i => "{x_of(i, attempts.size)},{y_of(attempts[i].level)}").join(" ")
}

pub view Chart(attempts: [Attempt]) {
  <section class="box chart">
    <h2>"Your way in"</h2>
    <svg
      viewBox="0 0 {width} {level_count * row_height}"
      role="img"
      aria-label="The shared motion of each figure, in the order of the field notes"
    >
      for level in 0..level_count {
        <text x={left - 8} y={y_of(level)}>"{share_at(level)}%"</text>
        <line x1={left} x2={width} y1={y_of(level)} y2={y_of(level)}/>
      }
      <polyline points={line_through(attempts)}/>
      for i, attempt in attempts key i {
        <circle
          class.found={attempt.is_found}
          cx={x_of(i, attempts.size)}
          cy={y_of(attempt.level)}
          r="5"
        />
      }
    </svg>
    <small>
      "Each dot is a figure, at its share of flecks moving together. A hollow one got away."
    </small>
  </section>
}
