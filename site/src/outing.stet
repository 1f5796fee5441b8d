// One visit to the forest: the figures met so far, and the level that they've led to.

// The percentage of flecks that move together.
pub type Share = Int where 0 <= it <= 100

pub const level_count = 8
pub type Level = Int where 0 <= it < level_count

pub table share_at(level: Level) -> Share {
  0    => 100
  1    => 70
  2    => 50
  3    => 35
  4    => 25
  5    => 18
  6    => 12
  else => 8
}

claim every level in 1..level_count { share_at(level) < share_at(level - 1) }

// Each miss puts out a lantern.
pub const lantern_count = 3

pub data Attempt { level: Level, is_found: Bool }

// Whether two figures in a row were found at this level.
spec fn was_cleared(attempts: [Attempt], level: Int) -> Bool {
  any i in 1..attempts.size {
    attempts[i - 1].is_found
      and attempts[i - 1].level == level
      and attempts[i].is_found
      and attempts[i].level == level
  }
}

pub type Outing { pub readonly attempts: List<Attempt>, pub readonly levels_cleared: Int }
  claim 0 <= @levels_cleared <= level_count

  // No level is left behind until two figures in a row have been found there.
  claim every level in 0..@levels_cleared { was_cleared(@attempts, level) }

  // Nor is the player ever held at a level after finding two in a row there.
  claim every level in @levels_cleared..level_count { not was_cleared(@attempts, level) }

  // No figure was harder than the player had earned.
  claim every attempt in @attempts { attempt.level <= @levels_cleared }

pub fn Outing.new() -> Outing {
  claim result.attempts.is_empty() and result.level() == 0

  Outing { attempts: [], levels_cleared: 0 }
}

// The level of the next figure, which is the first one that hasn't been cleared.
pub fn Outing.level(self) -> Level {
  claim every level in 0..result { was_cleared(@attempts, level) }
  claim result == level_count - 1 or not was_cleared(@attempts, result)

  min(@levels_cleared, level_count - 1)
}

// Whether the last figure was found at this level, so that one more clears it.
pub fn Outing.is_halfway(self) -> Bool {
  @attempts.last() is some(last) and last.is_found and last.level == @levels_cleared
}

pub fn Outing.lanterns_left(self) -> Int {
  lantern_count - @attempts.count(attempt => not attempt.is_found)
}

pub fn Outing.is_over(self) -> Bool {
  claim result
    == (@attempts.count(it => not it.is_found) >= 3 or was_cleared(@attempts, level_count - 1))

  @lanterns_left() <= 0 or @levels_cleared == level_count
}

pub fn Outing.record(edit self, is_found: Bool) {
  require not @is_over()
  claim @attempts == old @attempts + [Attempt { level: old @level(), is_found }]

  // A second find in a row climbs one level, and nothing else changes the level.
  claim @levels_cleared
    == old @levels_cleared + (if is_found and old @is_halfway() { 1 } else { 0 })

  is_cleared = is_found and @is_halfway()
  @attempts.push(Attempt { level: @level(), is_found })
  if is_cleared { @levels_cleared += 1 }
}

// The least shared motion at which the player found two figures in a row.
pub fn Outing.least_share(self) -> Share? {
  claim (result is none) == (@levels_cleared == 0)
  claim if result is some(share) {
    any level in 0..level_count { share == share_at(level) and was_cleared(@attempts, level) }
  }

  claim every level in 0..level_count {
    if was_cleared(@attempts, level) { result is some(least) and least <= share_at(level) }
  }

  if @levels_cleared == 0 { none } else { share_at(@levels_cleared - 1) }
}
