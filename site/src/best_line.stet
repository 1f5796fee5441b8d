// The line that gives the player's best.
import ./best

// `unit` is for a screen that hasn't yet said what the share is of.
pub view BestLine(unit: Str = "") {
  if best.least_share is some(share) {
    <small class="best">"Your best so far is {share}%{unit}."</small>
  }
}
