// The address says which screen is open: the welcome, `?panel=3` or `?panel=3&parade`.
import router
import storage
import widgets/toasts
import widgets/tooltips
import ./designs/design { Number }
import ./designs/project { Project }
import ./views/parade { Parade }
import ./views/press { PressClock, Stamps }
import ./views/press_listener { listen_to_presses }
import ./views/session { session }
import ./views/welcome { Welcome }
import ./views/workshop { Workshop }

with PressClock = Stamps {}

// This is 0 until a numbered panel has been opened.
live latest = storage.slot("latest", 0, shows_notice: false)

task listen { await listen_to_presses() }

view Page() {
  live project = Project.from_slug(router.query("panel") else "")

  if @project is some(project) {
    <OpenPanel key={project.slug()} project={project}/>
  } else {
    <Welcome latest={Number.of(@latest.value)}/>
  }
  <tooltips.Tooltips/>
  <toasts.ToastList/>
}

view OpenPanel(project: Project) {
  live work = session(project)
  live wants_parade = router.query("parade") is not none
  live is_bare = @work.guides.bench.strokes.is_empty()

  // Otherwise the address would send the panel off to the parade at its first guide.
  task turn_back {
    run while @wants_parade and @is_bare

    router.replace("?panel={project.slug()}")
  }

  task put_down {
    run while @wants_parade

    @work.put_down()
  }

  // A toast that has a button goes when its task stops, so it's never left over another panel.
  task warn {
    run while @work.guides.has_unreadable_save

    notice = "This panel's saved guides couldn't be read."
    _ = await toasts.show_with_button(notice, "OK", kind: :warning, duration: 0s)
  }

  task remember {
    if project is :numbered(number) { @latest.set(number) }
  }

  if @wants_parade and not @is_bare { <Parade work={@work}/> } else { <Workshop work={@work}/> }
}
