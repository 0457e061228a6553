// Keyboard shortcuts.
import widgets/dialog { Dialog }
import widgets/shortcuts { Command }
import ./lens
import ./night
import ./relight
import ./steering
import ./trip

type Move = west | east | look | older | newer | name | relight | back | help

const commands: List<Command<Move>> = [
  Command { id: Move.west, label: "Drive west", keys: "left" },
  Command { id: Move.east, label: "Drive east", keys: "right" },
  Command { id: Move.look, label: "Stop and look", keys: "z" },
  Command { id: Move.older, label: "At a wall, an older coat", keys: "down" },
  Command { id: Move.newer, label: "At a wall, a newer coat", keys: "up" },
  Command { id: Move.name, label: "At a wall, type the name", keys: "t" },
  Command { id: Move.relight, label: "Relight the strip", keys: "r" },
  Command { id: Move.back, label: "Back to the car, or to today", keys: "escape" },
  Command { id: Move.help, label: "Show these keys", keys: "?" },
]

var listener = shortcuts.Listener()
var shows_help = false

pub fn show_help() { @shows_help = true }

pub fn press(event: KeyEvent) {
  usable = commands.filter(command => lens.is_reading or command.id is not :older | :newer | :name)
  move = @listener.press(event, usable) else return
  match move {
    :west => steering.drive_to(trip.stop - 1)
    :east => steering.drive_to(trip.stop + 1)
    :look => {
      night.end()
      lens.zoom_to_sign()
    }
    :older => trip.peel_to(trip.place.depth - 1)
    :newer => trip.peel_to(trip.place.depth + 1)
    :name => Window.focus("name-on-sign")
    :relight => relight.the_strip()
    :back => {
      night.end()
      lens.pull_back()
    }
    :help => show_help()
  }
}

// For a control that has its own use for the arrows, such as a slider. Put it on that control
// alone, since it leaves the arrows dead everywhere inside it.
pub fn keep_arrows(event: KeyEvent) {
  if event.key.starts_with("Arrow") { event.stop_propagation() }
}

pub view Help() {
  if not @shows_help { return }

  <Dialog aria-label="Keys" on.close={@shows_help = false}>
    <h2 tabindex="-1" autofocus>"Keys"</h2>
    <shortcuts.Sheet commands={commands}/>
    <footer><button on.click={@shows_help = false}>"Close"</button></footer>
  </Dialog>
}
