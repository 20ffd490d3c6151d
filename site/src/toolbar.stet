// The row of controls under the map.
import icons { Icon }
import ./hand
import ./land/brush { Tool }

data Face { label: Str, icon: icons.Drawing, hint: Str }

fn face_of(tool: Tool) -> Face {
  match tool {
    :raise => Face {
      label: "Raise hills",
      icon: icons.mountain,
      hint: "Hold or drag on the map to raise hills. Dam a river, and see where it spills.",
    }
    :harden => Face {
      label: "Hard rock",
      icon: icons.gem,
      hint: "Drag to paint a band of hard rock. It stands while the land around it wears away.",
    }
    :soften => Face {
      label: "Soft rock",
      icon: icons.eraser,
      hint: "Paint a soft path inland from a steep stream, and watch the stream follow it.",
    }
    :dig => Face {
      label: "Dig",
      icon: icons.shovel,
      hint: "Drag from a high river to a low valley, and steal it yourself.",
    }
  }
}

pub view Toolbar() {
  <footer class="toolbar">
    <p class="hint">{face_of(hand.tool).hint}</p>
    <div class="segmented" role="group" aria-label="Tool">
      for tool in Tool.all {
        <button aria-pressed={hand.tool == tool} on.click={hand.pick(tool)}>
          <Icon name={face_of(tool).icon}/>
          <span>{face_of(tool).label}</span>
        </button>
      }
    </div>
  </footer>
}
