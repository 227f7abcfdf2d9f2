// What the browser keeps for each panel.
import json { Json }
import ../rules/bench { Strokes }

pub data Saved { strokes: Strokes = [] }
pub Saved is Json

pub fn key_for(number: Int) -> Text { "panel-{number}" }
