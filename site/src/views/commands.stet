// The workshop's keyboard shortcuts.
import widgets/shortcuts { Command }
import ../rules/paper { Paper }
import ./session { Aid, session }

pub type Shortcut = undo | redo | cancel | remove | paper(Paper) | toggle(Aid)

pub fn commands_for(work: session) -> List<Command<Shortcut>> {
  var commands = [
    Command { id: Shortcut.undo, label: "Undo", keys: "mod+z" },
    Command { id: Shortcut.redo, label: "Redo", keys: "mod+shift+z" },
    Command { id: Shortcut.cancel, label: "Drop or put down", keys: "escape" },
    Command { id: Shortcut.remove, label: "Remove", keys: "delete" },
  ].list()

  if work.design is not none {
    commands.push(Command { id: :toggle(:outline), label: "Outline", keys: "o" })
    commands.push(Command { id: :toggle(:misses), label: "Misses", keys: "m" })
    commands.push(Command { id: :toggle(:hint), label: "Hint", keys: "h" })
  }

  for index, paper in work.papers {
    commands.push(Command { id: :paper(paper), label: paper.label, keys: "{(index + 1) % 10}" })
  }

  commands
}

pub fn run(work: session, shortcut: Shortcut) {
  match shortcut {
    :undo => work.change(:undo)
    :redo => work.change(:redo)
    :cancel => {
      // So the keys can go straight on with a waiting line.
      if work.picked is not none { Window.focus("panel") }
      work.cancel()
    }
    :remove => work.remove_picked()
    :paper(paper) => work.choose_paper(paper)
    :toggle(aid) => work.toggle(aid)
  }
}
