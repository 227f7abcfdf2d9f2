// The controls beside the board.
import ./session { session }

pub view PaperPicker(work: session) {
  <fieldset class="papers">
    <legend>"Paper " <span>{work.paper.label}</span></legend>
    for paper in work.design.papers() {
      <button
        class="plain swatch"
        style.background-color={paper.color}
        aria-label={paper.label}
        aria-pressed={paper == work.paper}
        on.click={work.choose_paper(paper)}
      ></button>
    }
  </fieldset>
}
