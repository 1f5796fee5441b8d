// The player's best result, which is kept in the browser.
import json { Json }
import storage
import ./outing { Share }

data Best { least_share: Share? = none }
Best is Json

// Stet's own notice would lie over the clearing, so the panel says when a save fails.
live saved = storage.slot("best", Best {}, shows_notice: false)

// This has a result that the browser has refused, too.
pub live least_share = @saved.value.least_share
pub live has_failed = @saved.has_failed

pub fn note(share: Share) { save(min(share, @least_share else share)) }

pub fn save_if_refused() {
  if @has_failed and @least_share is some(share) { save(share) }
}

// After a refusal, the slot hears nothing of another tab's best, and its `change` would never save
// over one. So this reads the storage itself.
fn save(share: Share) {
  stored = json.try_decode<Best>(Storage.get(:local, "best") else "")?.least_share
  @saved.set(Best { least_share: min(share, stored else share) })
}
