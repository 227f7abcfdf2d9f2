// The screen where a panel is made.
import ./board { Board }
import ./scoreboard { Scoreboard }
import ./session { session }
import ./tools { FoldPicker, GuideList, PaperPicker }

pub view Workshop(work: session) {
  <div class="workshop">
    <header>
      <h1><small>"No. {work.design.number}"</small> " {work.design.motif.label}"</h1>
    </header>
    <Scoreboard design={work.design} right={work.right}/>
    <Board work={work}/>
    <div class="tools">
      <PaperPicker work={work}/>
      <FoldPicker work={work}/>
      <GuideList work={work}/>
    </div>
  </div>
}
