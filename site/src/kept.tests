import ./grid { Cell }
import ./samples { played, sample, sample_day }

test "an outing reads back with the same paintings, verdicts and levels" (cells: List<Cell>) {
  var outing = played("++"), entries = (Kept.of(sample("++")) else panic("it's fair")).entries()
  var painting = Painting()
  painting.paint(cells + [Cell(0), Cell(24575)])
  entries.push(Entry(trail.walk_for(5, 2), 1, painting))
  outing.record(entries[2].score.is_found())

  expect Kept.read(json.encode(SavedOuting.of(sample_day, 5, entries))) is some(kept)
    and kept.outing == outing
    and kept.entries() == entries
    and kept.saved.day == sample_day
}

test "every way for an outing to stand is kept" {
  plan = each("+", "-", "---", "++-+", "+".repeat(16), "+-+-" + "+".repeat(16))
  expect Kept.of(sample(plan))?.outing == played(plan)
}

test "an outing with no figures, or with one after its end, is left out" {
  expect Kept.of(sample(each("", "---+", "----", "+".repeat(17)))) is none
}

test "so is one with a seed that the page never draws" {
  expect Kept.of(sample("+", seed: each(-1, seed_count))) is none
  expect Kept.of(sample("+", seed: each(0, seed_count - 1))) is not none
}

type Damage = seed | paint | score | order | repeat

test "so is one whose scores aren't those of its paintings" {
  var saved = sample("+-")
  match each(Damage.all) {
    :seed => saved.seed += 1
    :paint => saved.figures[1].paint[0] = 1
    :score => saved.figures[1].score = saved.figures[0].score
    :order => saved.figures.reverse()
    :repeat => saved.figures.push(saved.figures[0])
  }

  expect Kept.of(saved) is none
}

test "so is one that can't be read" {
  text = json.encode(sample("-"))
  expect Kept.read(text) is not none
  damaged = each(
    "",
    "null",
    "\{}",
    text[..text.size - 1],
    text.replace("AAAAAAAA", "AAAA"),
    text.replace("2027-02-14", "2027-02-30"),
  )

  expect Kept.read(damaged) is none
}

// Saved outings are scored again as they're read, so a figure that changed would drop them all.
test "a seed's figures are those that saved outings were scored against" {
  cell_sums = List.filled_by(7, number => {
    mask = trail.walk_for(5, number).final_outline().mask()
    List.filled_by(mask.size, cell => if mask[cell] { cell } else { 0 }).sum()
  })

  expect cell_sums == [22449184, 31139638, 30829759, 26654071, 23243487, 15514297, 19858729]
}
