// Where the page's luck comes from. It's a port so that a test can choose the seeds, and work out
// for itself what every frame has to look like.
pub port Seeds {
  fresh() -> Int
}

pub const seed_count = 1_000_000_000_000

pub data RandomSeeds {}

pub RandomSeeds is Seeds {
  fn fresh(self) -> Int { Random.below(seed_count) }
}
