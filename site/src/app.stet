// The address says which screen is open: the welcome, `?panel=3` or `?panel=3&parade`.
import router
import storage
import widgets/tooltips
import ./designs/design { Number }
import ./views/parade { Parade }
import ./views/session { session }
import ./views/welcome { Welcome }
import ./views/workshop { Workshop }

// This is 0 until a panel has been opened.
live latest = storage.slot("latest", 0, shows_notice: false)

view Page() {
  live number = Number.of(router.query("panel")?.to_int() else 0)

  <main class="dark">
    if @number is some(number) {
      <OpenPanel key={number} number={number}/>
    } else {
      <Welcome latest={Number.of(@latest.value)}/>
    }
    <tooltips.Tooltips/>
  </main>
}

view OpenPanel(number: Number) {
  live work = session(design.numbered(number))
  live is_parading = router.query("parade") is not none and not @work.bench.strokes.is_empty()

  task remember { @latest.set(number) }

  if @is_parading { <Parade work={@work}/> } else { <Workshop work={@work}/> }
}
