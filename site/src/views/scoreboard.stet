// The design, and how close the panel has come to it.
import ../designs/design { Design }
import ../rules/geometry { cell_count }
import ../rules/score { Ribbon, Score, as_percent, next_ribbon }
import ./design_picture { DesignPicture }

pub view Scoreboard(design: Design, right: Score) {
  <section id="match" class="scoreboard" aria-label="Match">
    <DesignPicture design={design} class="design" role="img" aria-label="The design"/>
    <div>
      <h2>"Match"</h2>
      <p class="percent">{as_percent(right)}</p>
      <p class="cells">"{right.with_commas()} of {cell_count.with_commas()} cells"</p>
      <div class="meter" aria-hidden="true">
        <div class="filled" style.width="{share(right)}%"></div>
        for ribbon in Ribbon.all { <i style.left="{share(ribbon.least)}%"></i> }
      </div>
      <p class="goal">{goal(right)}</p>
    </div>
  </section>
}

fn share(right: Score) -> F64 { 100.0 * F64(right) / F64(cell_count) }

pub fn goal(right: Score) -> Text {
  if right == cell_count { return "Every cell is right" }
  ribbon = next_ribbon(right) else return "{(cell_count - right).with_commas()} short of perfect"
  "{(ribbon.least - right).with_commas()} more for {ribbon.label}"
}
