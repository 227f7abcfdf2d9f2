// The workshop's keyboard shortcuts: which there are, how they're heard, and what they do.
import browser
import widgets/shortcuts { Command }
import ../rules/paper { Paper }
import ./session { session }
import ./session/choices { Aid }

pub type Shortcut = undo | redo | cancel | remove | larger | smaller | paper(Paper) | toggle(Aid)

// A held Escape would go on from putting a guide down to dropping a waiting line.
table repeats_when_held(shortcut: Shortcut) -> Bool {
  :cancel or :larger or :smaller => false
  else                           => true
}

const history_keys: List<Command<Shortcut>> = [
  Command { id: :undo, label: "Undo", keys: "mod+z" },
  Command { id: :redo, label: "Redo", keys: "mod+shift+z" },
]

const escape = Command { id: Shortcut.cancel, label: "Drop or put down", keys: "escape" }

const guide_keys: List<Command<Shortcut>> = [
  Command { id: :remove, label: "Remove", keys: "delete" },
  Command { id: :larger, label: "Larger", keys: "plus" },
  Command { id: :smaller, label: "Smaller", keys: "-" },
]

// Many keyboards need Shift to type a plus.
const unlisted_keys: List<Command<Shortcut>> = [
  Command { id: :larger, label: "Larger", keys: "shift+plus" },
  Command { id: :larger, label: "Larger", keys: "=" },
]

const aid_keys: List<Command<Shortcut>> = [
  Command { id: :toggle(:outline), label: "Outline", keys: "o" },
  Command { id: :toggle(:misses), label: "Misses", keys: "m" },
  Command { id: :toggle(:hint), label: "Hint", keys: "h" },
]

fn tool_keys_for(work: session) -> List<Command<Shortcut>> {
  var commands: List<Command<Shortcut>> = if work.design is none { [] } else { aid_keys }
  for index, paper in work.papers {
    commands.push(Command { id: :paper(paper), label: paper.label, keys: "{(index + 1) % 10}" })
  }

  commands
}

// Escape is heard first, at the window, since a tooltip that's showing would keep it from the page.
// The other keys come to `press_key` after the panel has had them, and so has ended any held arrow.
pub helper keyboard(work: session, shows_help: Bool) {
  var listener = shortcuts.Listener()
  live tool_keys = tool_keys_for(work)
  live other_keys = history_keys + guide_keys + @tool_keys + unlisted_keys

  // This is the help's list.
  pub live listed = history_keys + [escape] + guide_keys + @tool_keys

  task hear_escape {
    window.on_keydown(
      event => if event.key == "Escape" and not shows_help { run(escape.id, event.repeat) },
      capture: true,
    )
    await until false
  }

  pub fn press_key(event: KeyEvent) {
    // The browser doesn't act on a shortcut, and the listener sees to that for the others.
    if shortcuts.keys_of(event) == escape.keys { event.prevent_default() }
    if @listener.press(event, @other_keys) is some(shortcut) { run(shortcut, event.repeat) }
  }

  fn run(shortcut: Shortcut, is_repeat: Bool) {
    if is_repeat and not repeats_when_held(shortcut) { return }
    match shortcut {
      :undo => work.undo()
      :redo => work.redo()
      :cancel => {
        // So the keys can go straight on with a waiting line.
        if work.is_adjusting { Window.focus("panel") }
        work.cancel()
      }
      :remove => work.remove_picked()
      :larger => work.make_larger()
      :smaller => work.make_smaller()
      :paper(paper) => work.choose_paper(paper)
      :toggle(aid) => work.choices.toggle(aid)
    }
  }
}
