// The row of controls under the map.
import icons { Icon }
import uploads
import widgets/shortcuts { Command, Listener }
import ./hand
import ./island_field { IslandField }
import ./land/brush { Tool }
import ./renaming
import ./session
import ./timeline { Timeline }

type Action = pick(Tool) | pause | hurry | tilt | start_over | flip | rename | undo | redo

const commands: List<Command<Action>> = [
  Command { id: :pick(:raise), label: "Raise hills", keys: "1" },
  Command { id: :pick(:harden), label: "Hard rock", keys: "2" },
  Command { id: :pick(:soften), label: "Soft rock", keys: "3" },
  Command { id: :pick(:dig), label: "Dig", keys: "4" },
  Command { id: :pick(:storm), label: "Storm", keys: "5" },
  Command { id: :pause, label: "Pause", keys: "p" },
  Command { id: :hurry, label: "Faster", keys: "f" },
  Command { id: :tilt, label: "Tilt", keys: "t" },
  Command { id: :start_over, label: "New island", keys: "shift+n" },
  Command { id: :flip, label: "Before or after", keys: "b" },
  Command { id: :rename, label: "Rename", keys: "r" },
  Command { id: :undo, label: "Undo", keys: "mod+z" },
  Command { id: :redo, label: "Redo", keys: "mod+shift+z" },
]

table icon_of(action: Action) -> icons.Drawing {
  :pick(:raise)  => icons.mountain
  :pick(:harden) => icons.gem
  :pick(:soften) => icons.eraser
  :pick(:dig)    => icons.shovel
  :pick(:storm)  => icons.cloud_rain
  :pause         => icons.pause
  :hurry         => icons.fast_forward
  :tilt          => icons.triangle_right
  :start_over    => icons.refresh_cw
  :flip          => icons.arrow_left_right
  :rename        => icons.pencil
  :undo          => icons.undo_2
  :redo          => icons.redo_2
}

table hint_of(action: Action) -> Str {
  :pick(:raise)  => "Hold or drag on the map to raise hills. Dam a river, and see where it spills."
  :pick(:harden) => "Drag to paint a band of hard rock. It stands while the rest wears away."
  :pick(:soften) => "Paint a soft path inland from a steep stream, and watch the stream follow it."
  :pick(:dig)    => "Drag from a high river to a low valley, and steal it yourself."
  :pick(:storm)  => "Park a storm over the head of a steep stream, and help it through the ridge."
  :pause         => "Stop time. The tools still work."
  :hurry         => "Run four times as fast."
  :tilt          => "Lift the whole island on a slant, and wake its rivers."
  :start_over    => "Leave this island, and start on another."
  :flip          => "Choose a line of the log, and flip across the change that made it."
  :rename        => "Call a river by a name of your own."
  :undo          => "Go back to just before the latest act, rename, new island or opened file."
  :redo          => "Reverse an Undo."
}

var listener = Listener()

pub fn press_key(event: KeyEvent) {
  if event.repeat { return }
  if @listener.press(event, commands) is some(action) { perform(action) }
}

fn perform(action: Action) {
  match action {
    :pick(tool) => hand.pick(tool)
    :pause => session.toggle_pause()
    :hurry => session.toggle_fast()
    :tilt => session.tilt()
    :start_over => session.start_over()
    :flip => session.flip()
    :rename => renaming.open()
    :undo => session.undo()
    :redo => session.redo()
  }
}

pub view Toolbar() {
  <footer class="toolbar" class.has-no-lesson={session.latest_report is none}>
    <Timeline outline={session.latest_outline} lines={session.lines}/>
    <BeforeAndAfter/>
    <p class="hint">{hint_of(:pick(hand.tool))}</p>
    <div class="segmented" role="group" aria-label="Tool">
      for command in commands.filter(command => command.id is :pick(_)) key command.label {
        <Button command={command}/>
      }
    </div>
    <div class="segmented" role="group" aria-label="Time and the island">
      for command in commands.filter(command => command.id is :pause | :hurry | :tilt | :start_over)
          key command.label {
        <Button command={command}/>
      }
    </div>
    <div class="segmented" role="group" aria-label="The lesson">
      for command in commands.filter(command => command.id is :rename | :undo | :redo)
          key command.label {
        <Button command={command}/>
      }
      <button on.click={session.save()}><Icon name={icons.download}/>"Save lesson"</button>
      <uploads.FileButton multiple={false} on.files={for file in value { session.open(file) }}>
        <Icon name={icons.folder_open}/>
        "Open lesson"
      </uploads.FileButton>
    </div>
    <IslandField island={session.latest_outline.island}/>
  </footer>
}

view BeforeAndAfter() {
  live is_idle = session.latest_outline.chosen is none

  <div class="segmented flip" role="group" aria-label="Before or after the chosen line">
    for is_after in [false, true] {
      <button
        aria-pressed={not @is_idle and session.latest_outline.is_after == is_after}
        aria-disabled={@is_idle}
        data-tip={hint_of(:flip)}
        data-tip-keys="b"
        data-tip-side="top"
        on.click={session.flip(to_after: is_after)}
      >
        if is_after { "After" } else { "Before" }
      </button>
    }
  </div>
}

view Button(command: Command<Action>) {
  live is_on: Bool? = match command.id {
    :pick(tool) => hand.tool == tool
    :pause => session.is_paused
    :hurry => session.is_fast
    else => none
  }

  // Unlike `disabled`, this leaves the keyboard's focus on an Undo that has just run out.
  live is_idle = match command.id {
    :undo => not session.latest_outline.can_undo
    :redo => not session.latest_outline.can_redo
    else => false
  }

  <button
    aria-pressed={@is_on}
    aria-disabled={@is_idle}
    data-tip={hint_of(command.id)}
    data-tip-keys={command.keys}
    data-tip-side="top"
    on.click={perform(command.id)}
  >
    <Icon name={icon_of(command.id)}/>
    {command.label}
  </button>
}
