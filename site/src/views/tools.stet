// The controls beside the board.
import icons { Icon }
import ../rules/bench { most_guides }
import ../rules/stroke { Fold, Stroke }
import ../rules/vector { xy }
import ./double_press { asks_for }
import ./paths { stroke_path, svg_path }
import ./session { session }
import ./session/choices { Aid }
import ./steady { steadier }

// Each way of repeating is pictured by what it does to this flick.
const flick = [xy(60, 32), xy(61, 20), xy(67, 13), xy(76, 12)]

pub view PaperPicker(work: session) {
  <fieldset class="papers">
    <legend>"Paper " <span>{work.shown_paper.label}</span></legend>
    for paper in work.papers {
      <button
        class="plain swatch"
        style.background-color={paper.color}
        aria-label={paper.label}
        aria-pressed={paper == work.shown_paper}
        on.click={work.choose_paper(paper)}
      ></button>
    }
  </fieldset>
}

pub view FoldPicker(work: session) {
  <fieldset class="folds">
    <legend>"Repeat " <span>{work.shown_fold.label}</span></legend>
    for fold in Fold.all {
      <button
        class="plain tile"
        aria-label={fold.label}
        aria-pressed={fold == work.shown_fold}
        data-tip={fold.label}
        on.click={work.choose_fold(fold)}
      >
        <svg viewBox="0 0 100 100" aria-hidden="true"><path d={svg_path(flick, fold)}/></svg>
      </button>
    }
  </fieldset>
}

pub view AidPicker(work: session) {
  <fieldset class="aids">
    <legend>"Show"</legend>
    for aid in Aid.all {
      <button
        class="plain tile"
        aria-pressed={work.choices.aids.has(aid)}
        data-tip={aid.tip}
        on.click={work.choices.toggle(aid)}
      >
        {aid.label}
      </button>
    }
  </fieldset>
}

pub view GuideList(work: session, steady: steadier) {
  live strokes = work.guides.bench.strokes

  <section class="guides" aria-label="Guides" tabindex="-1">
    <header>
      <h2>"Guides " <span>"{@strokes.size} of {most_guides}"</span></h2>
      <Tool label="Undo" disabled={not work.can_undo} on.click={steady.step(:undo)}>
        <Icon name={icons.undo_2}/>
      </Tool>
      <Tool label="Redo" disabled={not work.can_redo} on.click={steady.step(:redo)}>
        <Icon name={icons.redo_2}/>
      </Tool>
      <Tool
        label="Clear the panel"
        data-double-press={asks_for([:shield, :drop_what_follows])}
        disabled={@strokes.is_empty()}
        on.click={work.clear()}
      >
        <Icon name={icons.trash_2}/>
      </Tool>
    </header>
    <div class="slots">
      for index, stroke in @strokes key index {
        <GuideButton work={work} steady={steady} index={index} stroke={stroke}/>
      }
      for _ in @strokes.size..most_guides { <span class="vacant"></span> }
    </div>
  </section>
}

view GuideButton(work: session, steady: steadier, index: Size, stroke: Stroke) {
  fn pick() {
    work.pick_guide(index)
    steady.release()

    // On a small screen the later of these matter more.
    for id in ["match", "prompt", "panel"] { Window.scroll_into_view(id) }
    Window.focus("panel")
  }

  <button
    class="plain tile"
    class.pale={stroke.paper == :black}
    aria-label="Pick guide {index + 1}, {stroke.paper.label}"
    aria-pressed={work.pick.index == index}
    data-tip="Adjust or remove this guide"
    data-double-press={asks_for([:drop_what_follows])}
    on.pointerenter={work.single_out(index)}
    on.pointerleave={work.single_out(none)}
    on.focus={work.single_out(index)}
    on.blur={work.single_out(none)}
    on.click={pick()}
  >
    <svg viewBox="-8 -8 116 116" aria-hidden="true">
      <path d={stroke_path(stroke)} style.color={stroke.paper.color}/>
    </svg>
  </button>
}

pub view Tool(label: Str, children: view(), ...button) {
  <button class="ghost icon" aria-label={label} data-tip={label} ...>children()</button>
}
