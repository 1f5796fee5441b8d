// The player's best result, which is kept in the browser. It isn't in a `storage.slot`, since one
// that has been refused stops hearing other tabs, and would then save over a better best.
import json { Json }
import storage
import ./outing { Share }

const key = "best"

data Best { least_share: Share? = none }
Best is Json { is_saved = true }

// While `has_failed`, this is a result that the browser has refused.
pub var least_share: Share? = read()?.least_share
pub var has_failed = false

live other_tabs = storage.watch(key, on.outside_change: hear_other_tab())

fn hear_other_tab() {
  if not @has_failed and read() is some(saved) { @least_share = saved.least_share }
}

// Returns none if what's saved is damaged.
fn read() -> Best? {
  json.try_decode<Best>(Storage.get(:local, key) else return Best {})
}

pub fn note(share: Share) { save(min(share, @least_share else share)) }

pub fn save_if_refused() {
  if @has_failed and @least_share is some(share) { save(share) }
}

// It reads the storage first, since another tab may have saved a better best.
fn save(share: Share) {
  saved = read()

  // Damaged text is set aside, in case a newer version of the page wrote it.
  if saved is none {
    _ = Storage.set(:local, "{key}.unread", Storage.get(:local, key))
  }

  best = Best { least_share: min(share, saved?.least_share else share) }
  @least_share = best.least_share
  @has_failed = saved != best and not Storage.set(:local, key, json.encode(best))
}
