// A raindrop's journey, seen from the side. A step in it is a waterfall working its way upstream.
import ../lesson/naming { Names }
import ../map/tints
import ./journey { Journey }
import ./report { area_text }

const width = 300.0
const height = 84.0

pub view Profile(journey: Journey, names: Names) {
  points = journey.waypoints
  (some(first), some(last)) = (points.first(), points.last()) else return
  color = tints.colors[tint_of(journey)].to_srgb() * 255

  <div class="graph">
    <div class="heights">
      for share in [2, 1, 0] {
        <span>"{(top_meters(journey) * share / 2).with_commas()} m"</span>
      }
    </div>
    <svg
      class="profile"
      viewBox="0 0 {width} {height}"
      role="img"
      aria-label="The journey from the side"
    >
      <path d={outline(journey, only_hard: false)} fill="rgb({color.r} {color.g} {color.b})"/>
      <path d={outline(journey, only_hard: true)} fill="#081a2870"/>
    </svg>
    <div class="distances">
      <span>"0 km"</span>
      <span>"{(last.km / 2.0).to_fixed(1)} km"</span>
      <span>"{last.km.to_fixed(1)} km"</span>
    </div>
  </div>
  <p class="fate">
    "It falls {first.meters - last.meters} m in {last.km.to_fixed(1)} km, {fate(journey, names)}."
  </p>
}

// The height above the sea at the top of the picture.
fn top_meters(journey: Journey) -> Int { max(journey.waypoints[0].meters, 900) }

fn tint_of(journey: Journey) -> tints.Tint {
  match journey.destination {
    :river(river) => river
    :gully => tints.of_gully(0)
    :hollow => tints.of_hollow(0)
  }
}

fn fate(journey: Journey, names: Names) -> Text {
  match journey.destination {
    :river(river) => "down the {names.of(river)}, which drains {area_text(journey.basin_area)}"
    :gully => "down a nameless stream to the sea"
    :hollow => "into a closed hollow"
  }
}

// An SVG path with a slice of ground for each step of the way.
fn outline(journey: Journey, only_hard: Bool = false) -> Text {
  points = journey.waypoints
  var path = ""
  for k in 1..points.size {
    if only_hard and not points[k - 1].is_hard { continue }
    (across, up) = (width / points[points.size - 1].km, height / F64(top_meters(journey)))
    (left, right) = (points[k - 1].km * across, points[k].km * across)
    (from, to) = (height - F64(points[k - 1].meters) * up, height - F64(points[k].meters) * up)
    path.add(
      "M{left.to_fixed(1)} {height}V{from.to_fixed(1)}L{right.to_fixed(1)} {to.to_fixed(1)}V{height}Z"
    )
  }

  path
}
