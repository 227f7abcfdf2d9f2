// The screen where a panel is made.
import icons { Icon }
import router
import ../designs/design { last_number }
import ../rules/advice { advice }
import ./board { Board }
import ./scoreboard { Scoreboard }
import ./session { session }
import ./tools { AidPicker, FoldPicker, GuideList, PaperPicker }

pub view Workshop(work: session) {
  live next_step = advice(work.bench, work.design.target)

  <div class="workshop">
    <header>
      <h1><small>"No. {work.design.number}"</small> " {work.design.motif.label}"</h1>
      if work.design.number > 1 {
        <a
          class="button ghost icon"
          href="?panel={work.design.number - 1}"
          aria-label="Previous panel"
          data-tip="Previous panel"
        >
          <Icon name={icons.chevron_left}/>
        </a>
      }
      if work.design.number < last_number {
        <a
          class="button ghost icon"
          href="?panel={work.design.number + 1}"
          aria-label="Next panel"
          data-tip="Next panel"
        >
          <Icon name={icons.chevron_right}/>
        </a>
      }
    </header>
    <Scoreboard design={work.design} right={work.right}/>
    <Board work={work}/>
    <div class="tools">
      <PaperPicker work={work}/>
      <FoldPicker work={work}/>
      <GuideList work={work}/>
      <AidPicker work={work}/>
      <p class="advice" role="status">
        if work.trace?.is_out_of_cord() == true {
          "That's the end of the cord, so let go to lay it."
        } else {
          {@next_step}
        }
      </p>
      <button
        class="primary join"
        disabled={work.bench.strokes.is_empty()}
        on.click={router.push("?panel={work.design.number}&parade")}
      >
        <Icon name={icons.drum}/>"Join the parade"
      </button>
    </div>
  </div>
}
