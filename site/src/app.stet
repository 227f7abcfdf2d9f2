import widgets/tooltips
import ./designs/design
import ./views/session { session }
import ./views/workshop { Workshop }

view Page() {
  live work = session(design.numbered(1))

  <main class="dark">
    <Workshop work={@work}/>
    <tooltips.Tooltips/>
  </main>
}
