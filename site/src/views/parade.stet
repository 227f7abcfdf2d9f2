// The screen where a finished panel dances, and is judged.
import icons { Icon }
import ../designs/design { last_number }
import ../rules/geometry { cell_count }
import ../rules/score { as_percent, ribbon_for }
import ./design_picture { DesignPicture }
import ./scene { Scene }
import ./scoreboard { goal }
import ./session { session }

pub view Parade(work: session) {
  live number = work.design.number

  task judge {
    restart on work.right

    work.keep_best()
  }

  <Scene panel={work.bench.panel} label="Your panel, dancing in the parade">
    <p class="kicker">"No. {@number} · {work.design.motif.label}"</p>
    <Verdict work={work}/>
    <div class="choices">
      if @number < last_number {
        <a class="button primary" href="?panel={@number + 1}" autofocus>
          "Next panel" <Icon name={icons.arrow_right}/>
        </a>
      }
      <a class="button" href="?panel={@number}">"Keep working"</a>
    </div>
  </Scene>
}

view Verdict(work: session) {
  live ribbon = ribbon_for(work.right)

  <h1 class="award award-{@ribbon?.name else "none"}">
    <Icon name={if @ribbon is none { icons.drum } else { icons.award }}/>
    {@ribbon?.label else "A good rush"}
  </h1>
  <div class="verdict">
    <DesignPicture design={work.design} class="design" role="img" aria-label="The design"/>
    <div>
      <p class="percent">{as_percent(work.right)}</p>
      <p class="cells">"{work.right.with_commas()} of {cell_count.with_commas()} cells"</p>
      <p class="goal">{goal(work.right)}</p>
      if work.best > work.right { <p class="goal">"Your best is {as_percent(work.best)}"</p> }
    </div>
  </div>
}
