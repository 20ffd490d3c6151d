// The column of text beside the map.
import ../land/captures { Capture }
import ../land/rivers { RiverId, names }
import ../map/tints
import ./journey { Journey }
import ./ledger { Ledger }
import ./profile { Profile }
import ./report { Report, area_text, color_text, volume_text, year_text }

pub view Panel(latest: Report?, journey: Journey?) {
  <aside>
    <header>
      <h1>"Rivers Stealing Rivers"</h1>
      <p>"Each color drains to one outlet. Watch the short, steep streams eat into the plateau."</p>
    </header>
    <ul class="key" aria-label="Key">
      <li><i class="hard"></i>"Hard rock"</li>
      <li><i class="scar"></i>"Abandoned channel"</li>
      <li><i class="hollow"></i>"Hollow"</li>
    </ul>
    if latest is some(shown) {
      <CaptureLog captures={shown.captures} now={shown.ticks}/>
      if journey is some(followed) {
        <section class="journey">
          <h2>"One raindrop" <small>"point at the map to drop it"</small></h2>
          <Profile journey={followed}/>
        </section>
      }
      <Accounts ledger={shown.ledger}/>
    }
  </aside>
}

view CaptureLog(captures: List<Capture>, now: Int) {
  <section class="captures">
    <h2>"Captures" <small class="year">{year_text(now)}</small></h2>
    if report.lull_text(captures.first()?.tick, now) is some(text) { <p>{text}</p> }
    <ol role="log" aria-label="Captures" tabindex="0">
      for capture in captures {
        <li>
          <span class="pin">{capture.number}</span>
          <div>
            <p>
              "The "
              <RiverName river={capture.thief}/>
              " robs the "
              <RiverName river={capture.victim}/>
            </p>
            <small>"{area_text(capture.area)} in {year_text(capture.tick)}"</small>
            if color_text(capture) is some(text) { <div class="colors">{text}</div> }
          </div>
        </li>
      }
    </ol>
  </section>
}

view RiverName(river: RiverId) {
  color = tints.colors[river].to_srgb() * 255

  <b style.color="rgb({color.r} {color.g} {color.b})">{names[river]}</b>
}

view Accounts(ledger: Ledger) {
  <section>
    <h2>"Nothing is lost" <small>"km³"</small></h2>
    <div class="ledger">
      <dl>
        <Entry label="Rock" tenths={ledger.rock}/>
        <Entry label="Soil" tenths={ledger.soil}/>
        <Entry label="Silt" tenths={ledger.silt}/>
        <Entry label="Total" tenths={ledger.rock + ledger.soil + ledger.silt}/>
      </dl>
      <dl>
        <Entry label="At first" tenths={ledger.starting}/>
        <Entry label="Raised" tenths={ledger.raised}/>
        <Entry label="Total" tenths={ledger.starting + ledger.raised}/>
      </dl>
    </div>
  </section>
}

view Entry(label: Str, tenths: Int) {
  <div><dt>{label}</dt><dd>{volume_text(tenths)}</dd></div>
}
