// The page. The world's rules are in land/, its picture is in map/, and session.stet runs both.
import browser
import site
import widgets/toasts
import widgets/tooltips
import ./hand
import ./map/overlay { Overlay }
import ./panel/panel { Panel }
import ./rehearsing
import ./renaming { RenameDialog }
import ./session
import ./toolbar { Toolbar }

const config = site.Config { wasm: ["site/src/world"] }

// On a phone the log is far below the map.
fn choose(line: Int) {
  session.choose(line)
  Window.scroll_into_view("map")
}

view Page() {
  <main class="dark" on.keydown={toolbar.press_key(event)}>
    <div id="map" class="map">
      <canvas
        role="application"
        tabindex="0"
        aria-label="A shaded map of an island plateau, with each river's basin in its own color."
        aria-describedby="keys"
        on.mount={session.show_on(element)}
        on.pointerdown={hand.press(event)}
        on.pointermove={hand.move(event)}
        on.pointerup={hand.release(event)}
        on.pointercancel={hand.release(event)}
        on.pointerleave={hand.leave()}
        on.keydown={hand.press_key(event)}
        on.keyup={hand.release_key(event)}
        on.blur={hand.lose_focus()}
      ></canvas>
      <p id="keys" class="keys">"Move with the arrow keys, and hold Space to use the tool."</p>
      if session.latest_report is some(report) {
        <Overlay
          labels={report.labels}
          names={report.names}
          pins={report.pins}
          has_spoil={session.latest_outline.has_dug}
          is_still={session.is_paused}
        />
      }
      if session.gpu_state == :missing {
        <p class="alert warning">"This map needs a browser that has WebGPU."</p>
      }
    </div>
    <Toolbar/>
    <Panel
      latest={session.latest_report}
      outline={session.latest_outline}
      lines={session.lines}
      on.choose={choose(value)}
      journey={session.traced else session.latest_report?.largest_river}
    />
    <RenameDialog/>
    <rehearsing.Progress/>
    <toasts.ToastList/>
    <tooltips.Tooltips/>
  </main>
}
