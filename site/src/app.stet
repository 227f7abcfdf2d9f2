// The address says which panel is open, as in `?panel=3`, or `?panel=3&parade`.
import router
import widgets/tooltips
import ./designs/design { Number }
import ./views/parade { Parade }
import ./views/session { session }
import ./views/workshop { Workshop }

view Page() {
  live number = Number.of(router.query("panel")?.to_int() else 1) else 1

  <main class="dark">
    <OpenPanel key={@number} number={@number}/>
    <tooltips.Tooltips/>
  </main>
}

view OpenPanel(number: Number) {
  live work = session(design.numbered(number))
  live is_parading = router.query("parade") is not none and not @work.bench.strokes.is_empty()

  if @is_parading { <Parade work={@work}/> } else { <Workshop work={@work}/> }
}
