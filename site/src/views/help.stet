import widgets/dialog
import widgets/shortcuts { Command }
import ../rules/bench { most_guides }
import ../rules/score { Ribbon }
import ./commands { Shortcut }

pub view Help(commands: [Command<Shortcut>], on.close) {
  <dialog.Dialog class="help" aria-label="How to play" on.close={on.close()}>
    <h1 tabindex="-1" autofocus>"How to play"</h1>
    <ul>
      <li>
        <strong>"Every cell takes the color of its nearest guide. "</strong>
        "If two are just as near, it goes to the one that you drew first."
      </li>
      <li>
        <strong>"Don't trace the borders. "</strong>
        "To put one where you want it, draw a guide on each side of it, the same distance away."
      </li>
      <li>
        <strong>"You have {most_guides} guides, "</strong>
        "and a guide's repeats are free. Every design can be matched perfectly with one for each paper."
      </li>
      <li>
        <strong>"Adjust a guide by pressing its small picture. "</strong>
        "Drag a handle to bend it, or anywhere else to move it. Larger and Smaller resize it about "
        "the middle of the panel, Paper and Repeat change it, Remove takes it away, and Done puts it "
        "down."
      </li>
      <li>
        <strong>"The judges count the right cells. "</strong>
        "{Ribbon.all.map(ribbon => "{ribbon.label} takes {ribbon.least / 100}%").join(", ")}."
      </li>
    </ul>
    <h2>"Keys"</h2>
    <p>
      "Hold Shift as you drag for a straight line. To draw without a pointer, tab to the panel and "
      "move with the arrows. Space pins a corner, and Enter ends the guide. "
      "The arrows move a picked guide two cells, or half a cell with Shift. Space steps through its "
      "handles, and the arrows then move the marked one. + or = makes the whole guide larger, and - "
      "makes it smaller."
    </p>
    <shortcuts.Sheet commands={commands}/>
    <button class="primary" on.click={on.close()}>"Back to the panel"</button>
  </dialog.Dialog>
}
