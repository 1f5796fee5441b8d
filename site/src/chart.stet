// The charts: of an outing's figures, and of the journal's results. Both have a row for each level.
import ./outing { Attempt, Outing, level_count, share_at }

const width = 320
const left = 40
const row_height = 28

fn y_of(row: Int) -> Int { row_height / 2 + row * row_height }

// A short outing is spaced as if it had eight figures, so that its marks stay together.
fn x_of(number: Int, count: Int) -> Int {
  left + (2 * number + 1) * (width - left) / (2 * max(count, 8))
}

data Dot { row: Int, is_filled: Bool }

fn line_through(dots: [Dot]) -> Text {
  List.filled_by(dots.size, i => "{x_of(i, dots.size)},{y_of(dots[i].row)}").join(" ")
}

const level_labels = List.filled_by(level_count, level => "{share_at(level)}%")

view Plot(labels: [Text], dots: [Dot], description: Str) {
  <svg viewBox="0 0 {width} {labels.size * row_height}" role="img" aria-label={description}>
    for row, label in labels key row {
      <text x={left - 8} y={y_of(row)}>{label}</text>
      <line x1={left} x2={width} y1={y_of(row)} y2={y_of(row)}/>
    }
    <polyline points={line_through(dots)}/>
    for i, dot in dots key i {
      <circle class.filled={dot.is_filled} cx={x_of(i, dots.size)} cy={y_of(dot.row)} r="5"/>
    }
  </svg>
}

pub view Chart(attempts: [Attempt]) {
  <section class="box chart">
    <h2>"Your way in"</h2>
    <Plot
      labels={level_labels}
      dots={attempts.map(it => Dot { row: it.level, is_filled: it.is_found })}
      description="The shared motion of each figure, in the order of the field notes"
    />
    <small>
      "Each dot is a figure, at its share of flecks moving together. A hollow one got away."
    </small>
  </section>
}

// `outings` starts with the oldest. Those that cleared no level have a row above the first.
pub view History(outings: [Outing]) {
  <section class="box chart">
    <h2>"Results over time"</h2>
    <Plot
      labels={["None"] + level_labels}
      dots={outings.map(it => Dot { row: it.levels_cleared, is_filled: it.levels_cleared > 0 })}
      description="The result of each outing in the list, from the oldest to the newest"
    />
    <small>
      "Each dot is an outing, with the newest on the right. Lower is better, and a hollow one wasn't measured."
    </small>
  </section>
}
