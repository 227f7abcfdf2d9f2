// The screen where a finished panel dances, and is judged.
import browser
import icons { Icon }
import storage
import widgets/toasts
import ../art/portrait { portrait_of }
import ../art/band { is_held_back, play_music }
import ../designs/design { Design, last_number }
import ../rules/geometry { cell_count }
import ../rules/score { as_percent, ribbon_for }
import ./design_picture { DesignPicture }
import ./scene { Scene }
import ./scoreboard { goal }
import ./session { session }

pub view Parade(work: session) {
  <Scene panel={work.guides.bench.panel} label="Your panel, dancing in the parade">
    if work.design is some(design) {
      <Verdict work={work} design={design}/>
    } else {
      <p class="kicker">"Free panel"</p>
      <h1 class="award">"A design all your own"</h1>
    }
    <div class="choices">
      if work.design is some(design) and design.number < last_number {
        <a class="button primary" href="?panel={design.number + 1}">
          "Next panel" <Icon name={icons.arrow_right}/>
        </a>
      } else {
        <a class="button primary" href="?">"All panels"</a>
      }
      <a class="button" href="?panel={work.slug}">"Keep working"</a>
      <button class="ghost" on.click={await save_picture(work)}>
        <Icon name={icons.download}/>"Save a picture"
      </button>
      <Drums/>
    </div>
  </Scene>
}

fn save_picture(work: session) {
  name = "paper-fringe-{work.slug}.png"
  if await portrait_of(work.guides.bench.panel) is some(picture) {
    Files.download(File([picture], name, type: "image/png"))
  } else {
    toasts.show("This browser couldn't make the picture.", kind: :error)
  }
}

view Drums() {
  live is_on = storage.slot("drums", true, shows_notice: false)
  var tries = 0

  task play {
    run while @is_on.value
    restart on @tries

    await play_music()
  }

  // A browser holds sound back until the page has had a press, and then has to be asked again.
  task try_again {
    loop {
      await Window.wait_for(["click", "keydown"])
      if is_held_back() { @tries += 1 }
    }
  }

  <button class="ghost" on.click={@is_on.set(not @is_on.value)}>
    if @is_on.value {
      <Icon name={icons.volume_2}/> "Hush the drums"
    } else {
      <Icon name={icons.volume_x}/> "Play the drums"
    }
  </button>
}

view Verdict(work: session, design: Design) {
  live ribbon = ribbon_for(work.right)

  task judge {
    restart on work.right

    work.keep_best()
  }

  <p class="kicker">"No. {design.number} · {design.motif.label}"</p>
  <h1 class="award award-{@ribbon?.name else "none"}">
    <Icon name={if @ribbon is none { icons.drum } else { icons.award }}/>
    {@ribbon?.label else "A good rush"}
  </h1>
  <div class="verdict">
    <DesignPicture design={design} class="design" role="img" aria-label="The design"/>
    <div>
      <p class="percent">{as_percent(work.right)}</p>
      <p class="cells">"{work.right.with_commas()} of {cell_count.with_commas()} cells"</p>
      <p class="goal">{goal(work.right)}</p>
      if work.guides.best > work.right {
        <p class="goal">"Your best is {as_percent(work.guides.best)}"</p>
      }
    </div>
  </div>
}
