// The screen where a panel is made.
import ../rules/advice { advice }
import ./board { Board }
import ./scoreboard { Scoreboard }
import ./session { session }
import ./tools { AidPicker, FoldPicker, GuideList, PaperPicker }

pub view Workshop(work: session) {
  live next_step = advice(work.bench, work.design.target)

  <div class="workshop">
    <header>
      <h1><small>"No. {work.design.number}"</small> " {work.design.motif.label}"</h1>
    </header>
    <Scoreboard design={work.design} right={work.right}/>
    <Board work={work}/>
    <div class="tools">
      <PaperPicker work={work}/>
      <FoldPicker work={work}/>
      <GuideList work={work}/>
      <AidPicker work={work}/>
      <p class="advice" role="status">
        if work.trace?.is_out_of_cord() == true {
          "That's the end of the cord, so let go to lay it."
        } else {
          {@next_step}
        }
      </p>
    </div>
  </div>
}
