// The address says which screen is open: the welcome, `?panel=3` or `?panel=3&parade`.
import router
import storage
import widgets/toasts
import widgets/tooltips
import ./designs/design { Number }
import ./designs/project { Project }
import ./views/parade { Parade }
import ./views/session { session }
import ./views/welcome { Welcome }
import ./views/workshop { Workshop }

// This is 0 until a numbered panel has been opened.
live latest = storage.slot("latest", 0, shows_notice: false)

view Page() {
  live project = Project.from_slug(router.query("panel") else "")

  if @project is some(project) {
    <OpenPanel key={project.slug()} project={project}/>
  } else {
    <Welcome latest={Number.of(@latest.value)}/>
  }
  <tooltips.Tooltips/>
  <toasts.ToastList/>
}

view OpenPanel(project: Project) {
  live work = session(project)
  live is_parading = router.query("parade") is not none and not @work.bench.strokes.is_empty()

  task remember {
    if project is :numbered(number) { @latest.set(number) }
  }

  if @is_parading { <Parade work={@work}/> } else { <Workshop work={@work}/> }
}
