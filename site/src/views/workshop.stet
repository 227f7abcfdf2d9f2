// The screen where a panel is made.
import icons { Icon }
import router
import ./commands { keyboard }
import ./help { Help }
import ../designs/design { Design, last_number }
import ../rules/advice { adjusting_advice, advice, free_advice, line_advice, reason_for }
import ../rules/score { score }
import ./board { Board }
import ./double_press { asks_for }
import ./picked { PickedButtons }
import ./scoreboard { Scoreboard }
import ./session { session }
import ./steady { steadier }
import ./tools { AidPicker, FoldPicker, GuideList, PaperPicker, Tool }

pub view Workshop(work: session) {
  var shows_help = false
  live keys = keyboard(work, @shows_help)
  live steady = steadier(work)

  <main
    class="workshop"
    class.adjusting={work.is_adjusting}
    class.side-by-side={work.is_adjusting or @steady.keeps_layout}
    style.margin-left="{@steady.margin.x}px"
    style.margin-top="{@steady.margin.y}px"
    on.keydown={@keys.press_key(event)}
  >
    <div class="scroll-room" style.height="{@steady.reach}px"></div>
    <Heading design={work.design} on.help={@shows_help = true}/>
    if work.design is some(design) {
      <Scoreboard design={design} right={score(work.drag.shown_panel, design.target)}/>
    }
    <Board work={work}/>
    <div class="tools">
      <PaperPicker work={work}/>
      <FoldPicker work={work}/>
      <GuideList work={work} steady={@steady}/>
      if work.design is not none { <AidPicker work={work}/> }
      <Prompt work={work}/>
      <button
        class="primary join"
        disabled={work.guides.bench.strokes.is_empty()}
        on.click={router.push("?panel={work.slug}&parade")}
      >
        <Icon name={icons.drum}/>"Join the parade"
      </button>
    </div>
    if @shows_help {
      <Help commands={@keys.listed} on.close={@shows_help = false}/>
    }
  </main>
}

// The focus stays here when Remove or Done goes, so that a second Enter presses nothing.
view Prompt(work: session) {
  live next_step = work.design.map(design => advice(work.guides.bench, design.target))
    else free_advice(work.guides.bench)

  <div id="prompt" class="prompt" tabindex="-1">
    if work.is_adjusting {
      <PickedButtons work={work}/>
      <p class="advice-room">{adjusting_advice(none)}</p>
    }
    <p class="advice" role="status">
      if work.pick.refusal is some(refusal) {
        {reason_for(refusal)}
      } else if work.is_adjusting {
        {adjusting_advice(work.drag.shown_mark)}
      } else if work.line.trace is some(line)
          and line_advice(work.guides.bench, line) is some(text) {
        {text}
      } else {
        {@next_step}
      }
    </p>
  </div>
}

view Heading(design: Design?, on.help) {
  <header>
    if design is some(shown) {
      <h1><small>"No. {shown.number}"</small> " {shown.motif.label}"</h1>
      <Neighbors number={shown.number}/>
    } else {
      <h1>"Free panel"</h1>
    }
    <Link label="All panels" href="?"><Icon name={icons.layout_grid}/></Link>
    <Tool
      label="How to play"
      data-double-press={asks_for([:drop_what_follows])}
      on.click={on.help()}
    >
      <Icon name={icons.circle_question_mark}/>
    </Tool>
  </header>
}

view Neighbors(number: Int) {
  if number > 1 {
    <Link
      label="Previous panel"
      data-double-press={asks_for([:count_each_press])}
      href="?panel={number - 1}"
    >
      <Icon name={icons.chevron_left}/>
    </Link>
  }
  if number < last_number {
    <Link
      label="Next panel"
      data-double-press={asks_for([:count_each_press])}
      href="?panel={number + 1}"
    >
      <Icon name={icons.chevron_right}/>
    </Link>
  }
}

view Link(label: Str, children: view(), ...a) {
  <a class="button ghost icon" aria-label={label} data-tip={label} ...>children()</a>
}
