// What the latest outings show together.
import ./outing { Level, Outing, Share, level_count, share_at }

pub const pooled_count = 10

// The usual need takes this many outings, and a level takes this many tries to say anything.
pub const least_outings = 3
pub const least_tries = 4

pub data Rate { found: Size, tried: Size } where found <= tried

pub fn Rate.is_held(self) -> Bool {
  claim result == (@tried >= 4 and 3 * @found >= 2 * @tried)

  @tried >= least_tries and 3 * @found >= 2 * @tried
}

// The outings that are pooled, of a list that starts with the newest.
pub fn pooled<T>(outings: [T]) -> [T] { outings[..min(outings.size, pooled_count)] }

// How the figures went at each level.
pub type Pool { pub readonly outing_count: Size, pub readonly rates: List<Rate> }
  claim @rates.size == level_count

// `outings` starts with the newest.
pub fn Pool.of(outings: [Outing]) -> Pool {
  spec figures = outings[..min(outings.size, 10)].flat_map(outing => outing.attempts)
  claim result.outing_count == min(outings.size, 10)
  claim every level, rate in result.rates {
    rate.tried == figures.count(it => it.level == level)
      and rate.found == figures.count(it => it.level == level and it.is_found)
  }

  attempts = pooled(outings).flat_map(outing => outing.attempts)
  rates = List.filled_by(level_count, level => Rate {
    found: attempts.count(it => it.level == level and it.is_found),
    tried: attempts.count(it => it.level == level),
  })

  Pool { outing_count: pooled(outings).size, rates }
}

pub fn Pool.deepest_held(self) -> Level? {
  claim if result is some(level) { @rates[level].is_held() }
  claim every level, rate in @rates {
    if rate.is_held() { result is some(deepest) and level <= deepest }
  }

  Level(try @rates.find_last_where(rate => rate.is_held()))
}

// It's only a bound if the next level hasn't been tried enough.
pub data Need { share: Share, is_bound: Bool }

pub fn Need.label(self) -> Text {
  if @is_bound { "{@share}% or less" } else { "{@share}%" }
}

// The share at which the player finds two figures in three.
pub fn Pool.usual_need(self) -> Need? {
  claim (result is none) == (@outing_count < 3 or not @rates.any(rate => rate.is_held()))
  claim if result is some(need) and @deepest_held() is some(held) {
    if held + 1 < level_count and @rates[held + 1].tried >= 4 {
      not need.is_bound and is_crossing(need.share, held, @rates[held], @rates[held + 1])
    } else {
      need.is_bound and need.share == share_at(held)
    }
  }

  // The player is never said to need more than a level that they hold, and is never flattered with
  // a share that only a deeper level could show.
  claim every level, rate in @rates {
    if result is some(need) and rate.is_held() { need.share <= share_at(level) }
  }

  claim if result is some(need) {
    any level, rate in @rates {
      rate.is_held() and (level + 1 == level_count or need.share > share_at(level + 1))
    }
  }

  held = try @deepest_held()
  if @outing_count < least_outings { return none }
  if @rates.get(held + 1) is some(next) and next.tried >= least_tries {
    Need { share: crossing(held, @rates[held], next), is_bound: false }
  } else {
    Need { share: share_at(held), is_bound: true }
  }
}

// Whether `share` is A − (A − B) × (p − 2/3) / (p − q), rounded up. Both differences of rates are
// multiplied by 3 and by both counts of tries, which makes them whole.
spec fn is_crossing(share: Int, level: Level, p: Rate, q: Rate) -> Bool {
  (a, b) = (share_at(level), share_at(min(level + 1, level_count - 1)))
  p_less_two_thirds = 3 * p.found * q.tried - 2 * p.tried * q.tried
  p_less_q = 3 * p.found * q.tried - 3 * q.found * p.tried
  exact = a * p_less_q - (a - b) * p_less_two_thirds
  (share - 1) * p_less_q < exact <= share * p_less_q
}

// Where a straight line from the held level's rate to the next one's falls to two thirds.
fn crossing(level: Level, held: Rate, next: Rate) -> Share {
  require level + 1 < level_count and held.is_held()
  require next.tried >= least_tries and not next.is_held()
  claim is_crossing(result, level, held, next)
  claim share_at(level + 1) < result <= share_at(level)

  spare = (3 * held.found - 2 * held.tried) * next.tried
  fall = 3 * (held.found * next.tried - next.found * held.tried)

  // Rounding down what's taken away rounds the need up.
  share_at(level) - (share_at(level) - share_at(level + 1)) * spare / fall
}
