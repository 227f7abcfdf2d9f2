// What the browser keeps for each panel.
import json { Json }
import storage
import ../rules/score { Score }
import ../designs/project { Project }
import ../rules/bench { Strokes }

// Only earlier versions of the page set `best`.
pub data Saved { strokes: Strokes = [], best: Score = 0 }
pub Saved is Json

// `best` is the highest score that the panel has had in a parade.
data Judged { best: Score = 0 }
Judged is Json

fn key_for(project: Project) -> Text { "panel-{project.slug()}" }

// Work is kept in :unsent, since that area outlasts a killed browser. Earlier versions of the page
// used :local, so a panel starts from what's there.
pub helper saved_work(project: Project, on.outside_change) {
  live earlier = storage.slot(key_for(project), Saved {}, on.outside_change: on.outside_change())

  live saved = storage.slot(
    key_for(project),
    @earlier.value,
    area: :unsent,
    on.outside_change: on.outside_change(),
  )

  // This is apart from the guides, or a parade in a busy tab would write stale ones back.
  live judged = storage.slot("best-{project.slug()}", Judged {}, area: :unsent)

  pub live strokes = @saved.value.strokes
  pub live best = max(@saved.value.best, @judged.value.best)

  // An earlier version's save matters only until there's a later one. Neither matters once the
  // player has made a change, even if it failed to save.
  pub live is_unreadable = not @saved.has_failed
    and (@saved.is_unreadable or (@saved.found is none and @earlier.is_unreadable))

  pub fn read_again() {
    @earlier.read_again()
    @saved.read_again()
  }

  pub fn keep_strokes(kept: Strokes) { @saved.change(it => it.strokes = copy kept) }
  pub fn keep_best(paraded: Score) { @judged.change(it => it.best = max(it.best, paraded)) }
}
