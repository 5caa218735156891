// The buttons along the bottom, and the keys that do the same things.
import icons { Icon }
import widgets/shortcuts { Command }
import ../world/hand { Tool }
import ../world/playback { Speed }
import ./hints
import ./state

type Order = pick_up(Tool) | let_go | pause | hurry

const commands = [
  Command { id: Order.pick_up(:steps), label: "Steps", keys: "1" },
  Command { id: Order.pick_up(:channel), label: "Channel", keys: "2" },
  Command { id: Order.pick_up(:footpath), label: "Footpath", keys: "3" },
  Command { id: Order.pick_up(:follow), label: "Follow", keys: "4" },
  Command { id: Order.let_go, label: "Let go", keys: "escape" },
  Command { id: Order.pause, label: "Pause", keys: "p" },
  Command { id: Order.hurry, label: "Hurry", keys: "h" },
]

var listener = shortcuts.Listener()

// A key that's held down would pause and play by turns.
pub fn press(key: KeyEvent) {
  if @listener.press(key, commands) is some(order) and not key.repeat { obey(order) }
}

fn obey(order: Order) {
  match order {
    :pick_up(tool) => state.pick_up(tool)
    :let_go => state.pick_up(state.game.hand.tool)
    :pause => toggle_speed(:paused)
    :hurry => toggle_speed(:hurried)
  }
}

fn toggle_speed(speed: Speed) {
  state.set_speed(if state.game.playback.speed == speed { :normal } else { speed })
}

pub view Toolbar() {
  <footer class="bottom">
    <div class="panel toolbar">
      <span class="purse">
        <Icon name={icons.coins}/>{hints.coins(state.game.summer.works.coins)}
      </span>
      <ToolButton tool={:steps} label="Steps"><Icon name={icons.waves_ladder}/></ToolButton>
      <ToolButton tool={:channel} label="Channel"><Icon name={icons.split}/></ToolButton>
      <ToolButton tool={:footpath} label="Footpath"><Icon name={icons.footprints}/></ToolButton>
      <ToolButton tool={:follow} label="Follow"><Icon name={icons.binoculars}/></ToolButton>
      <IconButton
        label="Pause"
        aria-pressed={state.game.playback.speed == :paused}
        on.click={obey(:pause)}
      >
        <Icon name={icons.pause}/>
      </IconButton>
      <IconButton
        label="Hurry"
        aria-pressed={state.game.playback.speed == :hurried}
        on.click={obey(:hurry)}
      >
        <Icon name={icons.fast_forward}/>
      </IconButton>
    </div>
    <p class="panel hint">{hints.hint(state.game)}</p>
  </footer>
}

view ToolButton(tool: Tool, label: Str, children: view()) {
  <button
    class="ghost"
    aria-label={label}
    aria-pressed={state.game.hand.tool == tool}
    on.click={state.pick_up(tool)}
  >
    children()
    <span class="wide-only">{label}</span>
  </button>
}

view IconButton(label: Str, children: view(), ...button) {
  <button class="ghost icon" aria-label={label} data-tip={label} ...>children()</button>
}
