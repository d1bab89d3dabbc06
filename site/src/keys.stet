// The keyboard's shortcuts.
import widgets/shortcuts { Command }
import ./bench

type Action = judge(Size) | skip | undo | next_blob | previous_blob

// Only the answers that are on offer for the current blob have keys.
live commands =
  commands_for(bench.current.map(spot => bench.plates[spot.plate].blobs[spot.blob].choices()))

fn commands_for(choices: List<Size>?) -> List<Command<Action>> {
  var listed: List<Command<Action>> = [
    Command { id: :undo, label: "Undo", keys: "u" },
    Command { id: :next_blob, label: "Next blob on the plate", keys: "n" },
    Command { id: :previous_blob, label: "Previous blob on the plate", keys: "p" },
  ]
  offered = choices else return listed
  listed.push(Command { id: :skip, label: "Skip for now", keys: "s" })
  listed.push(Command { id: :judge(0), label: "A bubble", keys: "b" })
  for colonies in offered.filter(it => 1 <= it <= 9) {
    listed.push(Command {
      id: :judge(colonies),
      label: colonies.with_noun("colony", "colonies"),
      keys: "{colonies}",
    })
  }

  listed
}

var listener = shortcuts.Listener()

pub fn press(event: KeyEvent) {
  chosen = @listener.press(event, @commands) else return

  // A key that's held down may run along a plate, but not answer for blobs that nobody has seen.
  if event.repeat and chosen is not :next_blob | :previous_blob { return }
  match chosen {
    :judge(colonies) => bench.judge(colonies)
    :skip => bench.skip()
    :undo => bench.undo()
    :next_blob => bench.pick_neighbor(true)
    :previous_blob => bench.pick_neighbor(false)
  }
}
