// The screen where a panel is made.
import icons { Icon }
import router
import ../designs/design { Design, last_number }
import ../rules/advice { advice }
import ./board { Board }
import ./scoreboard { Scoreboard }
import ./session { session }
import ./tools { AidPicker, FoldPicker, GuideList, PaperPicker }

pub view Workshop(work: session) {
  live next_step = advice(work.bench, work.design.target)

  <div class="workshop">
    <Heading design={work.design}/>
    <Scoreboard design={work.design} right={work.right}/>
    <Board work={work}/>
    <div class="tools">
      <PaperPicker work={work}/>
      <FoldPicker work={work}/>
      <GuideList work={work}/>
      <AidPicker work={work}/>
      <p class="advice" role="status">
        if work.trace?.is_out_of_cord() == true {
          "That's the end of the cord, so let go to lay it."
        } else {
          {@next_step}
        }
      </p>
      <button
        class="primary join"
        disabled={work.bench.strokes.is_empty()}
        on.click={router.push("?panel={work.design.number}&parade")}
      >
        <Icon name={icons.drum}/>"Join the parade"
      </button>
    </div>
  </div>
}

view Heading(design: Design) {
  <header>
    <h1><small>"No. {design.number}"</small> " {design.motif.label}"</h1>
    if design.number > 1 {
      <Link label="Previous panel" href="?panel={design.number - 1}">
        <Icon name={icons.chevron_left}/>
      </Link>
    }
    if design.number < last_number {
      <Link label="Next panel" href="?panel={design.number + 1}">
        <Icon name={icons.chevron_right}/>
      </Link>
    }
    <Link label="All panels" href="?"><Icon name={icons.layout_grid}/></Link>
  </header>
}

view Link(label: Str, children: view(), ...a) {
  <a class="button ghost icon" aria-label={label} data-tip={label} ...>children()</a>
}
