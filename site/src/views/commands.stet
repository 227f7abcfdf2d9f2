// The workshop's keyboard shortcuts.
import widgets/shortcuts { Command }
import ../rules/paper { Paper }
import ./session { session }
import ./session/choices { Aid }

pub type Shortcut = undo | redo | cancel | remove | larger | smaller | paper(Paper) | toggle(Aid)

// These work too, but aren't in the help's list. Many keyboards need Shift to type a plus.
pub const other_keys: List<Command<Shortcut>> = [
  Command { id: :larger, label: "Larger", keys: "shift+plus" },
  Command { id: :larger, label: "Larger", keys: "=" },
]

pub fn commands_for(work: session) -> List<Command<Shortcut>> {
  var commands = [
    Command { id: Shortcut.undo, label: "Undo", keys: "mod+z" },
    Command { id: Shortcut.redo, label: "Redo", keys: "mod+shift+z" },
    Command { id: Shortcut.cancel, label: "Drop or put down", keys: "escape" },
    Command { id: Shortcut.remove, label: "Remove", keys: "delete" },
    Command { id: Shortcut.larger, label: "Larger", keys: "plus" },
    Command { id: Shortcut.smaller, label: "Smaller", keys: "-" },
  ].list()

  if work.design is not none {
    commands.push(Command { id: :toggle(:outline), label: "Outline", keys: "o" })
    commands.push(Command { id: :toggle(:misses), label: "Misses", keys: "m" })
    commands.push(Command { id: :toggle(:hint), label: "Hint", keys: "h" })
  }

  for index, paper in work.papers {
    commands.push(Command { id: :paper(paper), label: paper.label, keys: "{(index + 1) % 10}" })
  }

  commands
}

pub fn run(work: session, shortcut: Shortcut) {
  match shortcut {
    :undo => work.undo()
    :redo => work.redo()
    :cancel => {
      // So the keys can go straight on with a waiting line.
      if work.is_adjusting { Window.focus("panel") }
      work.cancel()
    }
    :remove => work.remove_picked()
    :larger => work.make_larger()
    :smaller => work.make_smaller()
    :paper(paper) => work.choose_paper(paper)
    :toggle(aid) => work.choices.toggle(aid)
  }
}
