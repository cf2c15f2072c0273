// The keys that work the loom, and undo a step on the chart.
import widgets/shortcuts { Command, Listener }
import ./bench
import ./rules/pedals { Pedal }

pub type Shortcut = choose(Pedal) | weave | undo

var listener = Listener()

pub live commands = commands_for(bench.game.puzzle.pedals.list())

fn commands_for(pedals: [Pedal]) -> List<Command<Shortcut>> {
  choosing = pedals.map(pedal => Command {
    id: Shortcut.choose(pedal),
    label: "Choose pedal {pedal.letter}",
    keys: pedal.name,
  })

  choosing + [
    Command { id: Shortcut.weave, label: "Weave a row", keys: "w" },
    Command { id: Shortcut.undo, label: "Undo", keys: "mod+z" },
  ]
}

pub fn press(event: KeyEvent) {
  // A key that's held down would make its pedal flicker, or undo steps that can't be redone.
  if event.repeat or not bench.can_weave { return }
  shortcut = @listener.press(event, @commands) else return
  match shortcut {
    :choose(pedal) => bench.choose(pedal)
    :weave => bench.weave()
    :undo => bench.undo()
  }
}
