// A student's sheet for a quiz, as it's saved in JSON.
import json { Json }
import ./attempt { Item, items_in }
import ./exercise { Exercise }
import ./scene { Thing }
import ./sentence { Sentence }

pub data Sheet { name: Text, objects: List<Item>, sentences: List<Sentence>, picture: List<Thing> }

Sheet is Json { is_saved = true }

pub fn Sheet.blank(name: Str, exercise: Exercise) -> Sheet {
  claim result.name == name and result.sentences == exercise.sentences and result.picture.is_empty()

  Sheet { name, objects: items_in(exercise.picture), sentences: exercise.sentences, picture: [] }
}

pub fn Sheet.to_json(self) -> Text { "{json.pretty(json.encode(self))}\n" }
