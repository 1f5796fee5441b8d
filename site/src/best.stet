// The player's best result, which is kept in the browser.
import json { Json }
import storage
import ./outing { Share }

data Best { least_share: Share? = none }
Best is Json

live saved = storage.slot("best", Best {})
pub live least_share = @saved.value.least_share

pub fn note(share: Share) {
  @saved.change(it => it.least_share = min(share, it.least_share else share))
}
