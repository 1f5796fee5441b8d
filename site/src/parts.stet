// The parts of a figure's body, from the top down.
pub table Part | label: Str {
  antlers      | "Antlers"
  ears         | "Ears"
  head         | "Head"
  neck         | "Neck"
  body         | "Body"
  arms         | "Arms"
  tail         | "Tail"
  legs         | "Legs"
}
