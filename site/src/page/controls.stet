// The buttons that float over the map, and their keys.
import icons { Icon }
import widgets/shortcuts { Command, Listener }
import ../rules/timing { clock_text, day }
import ../town/tools { Tool }
import ./game { Speed }
import ./hand
import ./presses

type Shortcut = tool(Tool) | pause | fast | show_all | undo

live commands = Tool.all.map(tool => Command {
  id: Shortcut.tool(tool),
  label: tool.label,
  keys: key_for(tool),
})
  + [
    Command { id: Shortcut.tool(:look), label: "Put the tool down", keys: "escape" },
    Command { id: Shortcut.pause, label: "Pause", keys: "p" },
    Command { id: Shortcut.fast, label: "Fast", keys: "f" },
    Command { id: Shortcut.show_all, label: "Show the whole town", keys: "0" },
  ]
  + (if game.can_undo {
    [Command { id: Shortcut.undo, label: "Undo clear", keys: "mod+z" }]
  } else {
    []
  })

var listener = Listener()

fn key_for(tool: Tool) -> Text { "{Int(tool) + 1}" }

pub fn press_key(event: KeyEvent) {
  shortcut = @listener.press(event, @commands) else return
  match shortcut {
    :tool(tool) => {
      hand.choose_tool(tool)
      if tool != :look { Window.focus("map") }
    }
    :pause => toggle_speed(:paused)
    :fast => toggle_speed(:fast)
    :show_all => game.show_all()
    :undo => game.undo_clear()
  }
}

fn toggle_speed(speed: Speed) {
  game.set_speed(if game.speed == speed { :normal } else { speed })
}

pub view Clock() {
  live time = clock_text(game.world.town.now())
  live day_number = game.world.town.now() / day + 1

  <div class="clock floating">
    <time><small>"Day {@day_number} "</small>{@time}</time>
    for speed in Speed.all {
      <button
        class="icon"
        aria-label={speed.label}
        data-tip={speed.label}
        data-tip-keys={if speed == :fast { "F" } else { "P" }}
        aria-pressed={game.speed == speed}
        on.click={game.set_speed(speed)}
      >
        match speed {
          :paused => <Icon name={icons.pause}/>
          :normal => <Icon name={icons.play}/>
          :fast => <Icon name={icons.fast_forward}/>
        }
      </button>
    }
    <button
      class="icon"
      aria-label="Show the whole town"
      data-tip="Show the whole town"
      data-tip-keys="0"
      on.click={game.show_all()}
    >
      <Icon name={icons.scan}/>
    </button>
  </div>
}

pub view Undo() {
  if game.can_undo {
    <div class="undo floating">
      <button
        data-tip="Bring back what was broken up"
        data-tip-keys="Ctrl+Z"
        on.click={if not presses.is_second_click(event) { game.undo_clear() }}
      >
        <Icon name={icons.undo_2}/>
        "Undo clear"
      </button>
    </div>
  }
}

pub view Toolbar() {
  live hint = hand.stroke?.measurements() else hand.tool.hint

  <div class="toolbar">
    <div class="hints">
      <p class="hint">{@hint}</p>
      if hand.tool != :look { <p class="key-hint">{key_hint(hand.tool)}</p> }
    </div>

    // These keep room for the longest hints, so that picking a tool doesn't shift the map.
    for tool in Tool.all {
      <div class="hints spacer" aria-hidden="true">
        <p>{tool.hint}</p>
        if tool != :look { <p>{key_hint(tool)}</p> }
      </div>
    }
    <div class="tools floating" role="group" aria-label="Tools">
      for tool in Tool.all {
        <button
          aria-pressed={hand.tool == tool}
          data-tip={tool.label}
          data-tip-keys={key_for(tool)}
          on.click={hand.choose_tool(tool)}
        >
          <ToolIcon tool={tool}/>
          {tool.label}
        </button>
      }
    </div>
  </div>
}

fn key_hint(tool: Tool) -> Text {
  "Or aim with the arrow keys, and press Enter{if tool.is_dragged { " at each end" } else { "" }}."
}

view ToolIcon(tool: Tool) {
  match tool {
    :look => <Icon name={icons.hand}/>
    :slab => <Icon name={icons.square_dashed}/>
    :road => <Icon name={icons.route}/>
    :plant => <Icon name={icons.factory}/>
    :close => <Icon name={icons.construction}/>
    :ball => <Icon name={icons.dog}/>
    :clear => <Icon name={icons.shovel}/>
  }
}
