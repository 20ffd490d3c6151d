// The column of text beside the map.
import browser
import page
import ../land/captures { Capture }
import ../land/rivers { RiverId }
import ../lesson/lesson { Line }
import ../lesson/naming { Names }
import ../lesson/outline { Outline }
import ../map/tints
import ./journey { Journey }
import ./ledger { Ledger }
import ./profile { Profile }
import ./report { Report, area_text, color_text, volume_text, year_text }

// A line flashes as it arrives, which takes up to this long. Going to a far later year doesn't
// flash them all, since hundreds at once would slow the page.
const new_ticks = 160

// An hour's log may have thousands of lines. Past this many, only those near the view are drawn.
const most_drawn = 100

pub view Panel(
  latest: Report?,
  outline: Outline,
  lines: List<Line>,
  journey: Journey?,
  on.choose: Int,
) {
  <aside>
    <header>
      <h1>"Rivers Stealing Rivers"</h1>
      <p>"Each color drains to one outlet. Watch the short, steep streams eat into the plateau."</p>
    </header>
    <ul class="key" aria-label="Key">
      <li><i class="hard"></i>"Hard rock"</li>
      <li><i class="scar"></i>"Abandoned channel"</li>
      <li><i class="hollow"></i>"Hollow"</li>
    </ul>
    if latest is some(shown) {
      <CaptureLog latest={shown} outline={outline} lines={lines} on.choose={on.choose(value)}/>
      if journey is some(followed) {
        <section class="journey">
          <h2>"One raindrop" <small>"point at the map to drop it"</small></h2>
          <Profile journey={followed} names={shown.names}/>
        </section>
      }
      <Accounts ledger={shown.ledger}/>
    }
  </aside>
}

view CaptureLog(latest: Report, outline: Outline, lines: List<Line>, on.choose: Int) {
  var list: HTMLOListElement? = none
  live happened = lines.count(line => line.before < outline.shown)
  live to_come = lines.size - @happened

  // In the past, the latest line to have happened may be far down the list. Only the list scrolls,
  // since on a phone the page would otherwise leave the map.
  task keep_the_present_in_view {
    run while @list is some(element) and outline.chosen is none
    restart on @to_come

    await next_draw()
    number = max(@happened, 1)
    if lines.is_empty() { return }
    (some(frame), some(row)) = (page.rect("#log"), page.rect("#line-{number}"))
      else return Window.scroll_to_row("log", "{number}", 0.0)

    (above, below) = (row.y - frame.y, row.y + row.height - frame.y - frame.height)
    element.scroll_top = element.scroll_top + min(above, max(below, 0.0))
  }

  <section class="captures">
    <h2>"Captures" <small class="year">{year_text(latest.ticks)}</small></h2>
    if report.lull_text(latest.last_capture, latest.ticks) is some(text) { <p>{text}</p> }
    <ol id="log" role="log" aria-label="Captures" tabindex="0" on.mount={@list = element}>
      if lines.size <= most_drawn {
        for line in reverse lines key line.capture.number {
          <Row line={line} outline={outline} on.choose={on.choose(value)}/>
        }
      } else {
        for line in reverse lines key line.capture.number row_height 40 {
          <Row line={line} outline={outline} on.choose={on.choose(value)}/>
        }
      }
    </ol>
  </section>
}

view Row(line: Line, outline: Outline, on.choose: Int) {
  (number, is_to_come) = (line.capture.number, line.before >= outline.shown)

  <li
    id="line-{number}"
    class.to-come={is_to_come}
    class.new={not is_to_come and outline.ticks - line.capture.tick < new_ticks}
  >
    <button
      class="plain"
      aria-current={outline.chosen == number}
      aria-description={if is_to_come { "Still to come" } else { none }}
      on.click={on.choose(number)}
    >
      <Words capture={line.capture} names={outline.names}/>
    </button>
  </li>
}

view Words(capture: Capture, names: Names) {
  <span class="pin">{capture.number}</span>
  <span class="words">
    <span class="theft">
      "The "
      <RiverName river={capture.thief} names={names}/>
      " robs the "
      <RiverName river={capture.victim} names={names}/>
    </span>
    <small>"{area_text(capture.area)} in {year_text(capture.tick)}"</small>
    if color_text(capture, names) is some(text) { <span class="colors">{text}</span> }
  </span>
}

view RiverName(river: RiverId, names: Names) {
  color = tints.colors[river].to_srgb() * 255

  <b dir="auto" style.color="rgb({color.r} {color.g} {color.b})">{names.of(river)}</b>
}

view Accounts(ledger: Ledger) {
  <section>
    <h2>"Nothing is lost" <small>"km³"</small></h2>
    <div class="ledger">
      <dl>
        <Entry label="Rock" tenths={ledger.rock}/>
        <Entry label="Soil" tenths={ledger.soil}/>
        <Entry label="Silt" tenths={ledger.silt}/>
        <Entry label="Total" tenths={ledger.rock + ledger.soil + ledger.silt}/>
      </dl>
      <dl>
        <Entry label="At first" tenths={ledger.starting}/>
        <Entry label="Raised" tenths={ledger.raised}/>
        <Entry label="Total" tenths={ledger.starting + ledger.raised}/>
      </dl>
    </div>
  </section>
}

view Entry(label: Str, tenths: Int) {
  <div><dt>{label}</dt><dd>{volume_text(tenths)}</dd></div>
}
