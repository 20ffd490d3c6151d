// The lettering over the map. Its viewBox fits the map to the canvas just as the camera does.
import ../land/captures { Capture }
import ../land/grid { cells_per_km, center, columns, rows }
import ../lesson/naming { Names }
import ./labels { Label }

// Names slide as the land changes. While it `is_still`, each is at once where it belongs.
pub view Overlay(
  labels: List<Label>,
  names: Names,
  pins: List<Capture>,
  has_spoil: Bool,
  is_still: Bool,
) {
  <svg class="overlay" class.still={is_still} viewBox="0 0 {columns} {rows}" aria-hidden="true">
    <Scale/>
    if has_spoil {
      <text class="note spoil" x="4" y="9">"Dug spoil is dumped here"</text>
    }
    for label in labels {
      <text class="name" y="-2" style.translate="{label.at.x}px {label.at.y}px">
        {names.of(label.river)}
      </text>
    }
    for capture in pins {
      <Pin capture={capture}/>
    }
  </svg>
}

const scale_km = 10

view Scale() {
  length = scale_km * cells_per_km

  <g transform="translate(6 {rows - 4})">
    <path class="ruler" d="M0 -1.5V0H{length}v-1.5M{length / 2} 0v-1"/>
    <text class="note" y="-2.5">"0"</text>
    <text class="note" x={length} y="-2.5">"{scale_km} km"</text>
  </g>
}

// The pin stands a little above the elbow, so that it doesn't hide it.
view Pin(capture: Capture) {
  elbow = center(capture.elbow)

  <g transform="translate({elbow.x} {elbow.y})">
    <circle class="pulse" r="16"/>
    <path class="marker" d="M0 -0.6 L-1.9 -3.5 A2.3 2.3 0 1 1 1.9 -3.5 Z"/>
    <text class="count" y="-3.9">{capture.number}</text>
  </g>
}
