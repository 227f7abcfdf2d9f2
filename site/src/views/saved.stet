// What the browser keeps for each panel.
import json { Json }
import ../rules/score { Score }
import ../designs/project { Project }
import ../rules/bench { Strokes }

// `best` is the highest score that the panel has had in a parade.
pub data Saved { strokes: Strokes = [], best: Score = 0 }
pub Saved is Json

pub fn key_for(project: Project) -> Text { "panel-{project.slug()}" }
