// The lesson from year 0 to the latest year reached, with a mark for each capture and each act.
import browser
import ./land/landscape { years_per_tick }
import ./lesson/lesson { Line }
import ./lesson/outline { Outline }
import ./panel/report { year_text }
import ./session

const moving_keys: List<Text> = [
  "ArrowLeft", "ArrowRight", "ArrowUp", "ArrowDown", "Home", "End", "PageUp", "PageDown",
]

pub view Timeline(outline: Outline, lines: List<Line>) {
  live capture_marks = marks(lines.map(line => line.capture.tick), 0)

  <div class="timeline" aria-busy={session.is_catching_up}>
    <div class="track">
      <svg
        viewBox="0 0 {max(outline.last_ticks, 1)} 4"
        preserveAspectRatio="none"
        aria-hidden="true"
      >
        <path class="capture-marks" d={@capture_marks}/>
        <path class="act-marks" d={marks(outline.acts, 3)}/>
      </svg>

      // A press that leaves the thumb where it is still pauses, and goes to the end of that year.
      <input
        type="range"
        aria-label="Timeline"
        aria-valuetext={year_text(outline.ticks)}
        min="0"
        max={outline.last_ticks * years_per_tick}
        step={years_per_tick}
        value={outline.ticks * years_per_tick}
        on.input={session.go_to_year(value / years_per_tick)}
        on.pointerdown={session.go_to_year(outline.ticks)}
        on.keydown={if moving_keys.has(event.key) { session.go_to_year(outline.ticks) }}
      />
    </div>
    <p class="when">
      "Island {outline.island}, {year_text(outline.ticks)} of "
      {(outline.last_ticks * years_per_tick).with_commas()}
    </p>
    <p class="legend">
      <span class="of-captures">"captures"</span><span class="of-acts">"acts"</span>
    </p>
  </div>
}

// An SVG path with a short upright stroke at each of these ticks.
fn marks(ticks: [Int], top: Int) -> Text { ticks.map(tick => "M{tick} {top}v1").join("") }
