// The buttons along the bottom, and the keys that do the same things.
import icons { Icon }
import widgets/shortcuts { Command }
import ../world { Speed }
import ./state

type Order = pause | hurry

const commands = [
  Command { id: Order.pause, label: "Pause", keys: "p" },
  Command { id: Order.hurry, label: "Hurry", keys: "h" },
]

var listener = shortcuts.Listener()

pub fn press(key: KeyEvent) {
  if @listener.press(key, commands) is some(order) { obey(order) }
}

fn obey(order: Order) {
  match order {
    :pause => toggle_speed(:paused)
    :hurry => toggle_speed(:hurried)
  }
}

fn toggle_speed(speed: Speed) {
  state.set_speed(if state.game.speed == speed { :normal } else { speed })
}

pub view Toolbar() {
  <footer class="panel toolbar">
    <div class="buttons">
      <IconButton label="Pause" aria-pressed={state.game.speed == :paused} on.click={obey(:pause)}>
        <Icon name={icons.pause}/>
      </IconButton>
      <IconButton label="Hurry" aria-pressed={state.game.speed == :hurried} on.click={obey(:hurry)}>
        <Icon name={icons.fast_forward}/>
      </IconButton>
    </div>
  </footer>
}

view IconButton(label: Str, children: view(), ...button) {
  <button class="ghost icon" aria-label={label} data-tip={label} ...>children()</button>
}
