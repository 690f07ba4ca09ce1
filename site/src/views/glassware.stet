// A drawing of a vial. `fullness` and `faintness` both run from 0 to 1.
pub view Glass(fullness: F64, faintness: F64, label: Str, is_capped: Bool) {
  depth = max(1.5, 32.0 * fullness)

  <svg class="glass" viewBox="0 0 28 48" aria-hidden="true">
    <path class="wall" d="M8 3v5q-6 1-6 5v29q0 5 5 5h14q5 0 5-5v-29q0-4-6-5v-5z"/>
    <rect
      class="liquid"
      x="4"
      y="{(45.0 - depth).round_to(1)}"
      width="20"
      height="{depth.round_to(1)}"
      rx="3"
      fill="hsl({30.0 + 20.0 * faintness} 88% {50.0 + 38.0 * faintness}%)"
    />
    if is_capped {
      <rect class="cap" x="6" y="0.5" width="16" height="7" rx="1.5"/>
    }
    <text x="14" y="32">{label}</text>
  </svg>
}
