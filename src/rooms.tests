// Pictures and sentences for other tests to use.
import ./exercise { Exercise }
import ./item { Item }
import ./phrase { Phrase }
import ./scene { Column, Level, Scene, Thing }
import ./sentence { Relation, Sentence }
import ./words { Color, Noun }

pub fn a(noun: Noun, column: Column, level: Level = 0, color: Color = :marron) -> Thing {
  Thing { noun, color, column, level }
}

pub fn room(things: [Thing]) -> Scene {
  Scene.of(copy things) catch refusal { panic("{refusal.message}") }
}

// The spec's example: a table with a black cat on it and a white one under it, and a lamp.
pub fn two_cats() -> Scene {
  room([a(:mesa, 2), a(:gato, 2, 1, :negro), a(:gato, 3, -1, :blanco), a(:lampara, 6, 0, :rojo)])
}

pub data Stamp { noun: u8, is_black: Bool, column: Column, level: u8 }

// There are few nouns and colors here, so that two things often fit one description.
const common_nouns: List<Noun> = [:gato, :mesa, :caja, :silla, :aguila, :sofa]

// Each stamp goes on one of the levels where it fits, if there are any.
pub fn stamped(stamps: [Stamp], nouns: [Noun] = common_nouns) -> Scene {
  var built = Scene.empty()
  for stamp in stamps {
    noun = nouns[stamp.noun % nouns.size]
    color: Color = if stamp.is_black { :negro } else { :blanco }
    var choices = List<Scene>()
    for level in scene.under_furniture..=scene.top_level {
      choices.push(built.adding(a(noun, stamp.column, level, color)) catch _ { continue })
    }

    if not choices.is_empty() { built = choices[stamp.level % choices.size] }
  }

  built
}

pub fn spare(noun: Noun, color: Color = :marron) -> Item { Item { noun, color } }

// Returns up to three extras, which often look like things that were stamped.
pub fn spares(stamps: [Stamp]) -> List<Item> {
  stamps.first_items(3).map(stamp => {
    spare(
      common_nouns[stamp.noun % common_nouns.size],
      if stamp.is_black { :negro } else { :blanco },
    )
  })
}

pub fn with_extras(take made: Exercise, extras: [Item]) -> Exercise {
  for extra in extras {
    made = made.toggling_extra(extra) else panic("there are too many")
  }

  made
}

pub fn the(noun: Noun, color: Color? = none) -> Phrase {
  Phrase { article: :the_only, noun, color }
}

pub fn one(noun: Noun, color: Color? = none) -> Phrase { Phrase { article: :one_of, noun, color } }
pub fn all(noun: Noun, color: Color? = none) -> Phrase { Phrase { article: :all_of, noun, color } }

pub fn is_at(subject: Phrase, relation: Relation, landmark: Phrase) -> Sentence {
  Sentence { subject, place: :at(relation, landmark) }
}

pub fn is_between(subject: Phrase, first: Phrase, second: Phrase) -> Sentence {
  Sentence { subject, place: :between(first, second) }
}

// As many things as the room can hold, and no two alike.
pub fn full_room() -> Scene {
  var things = List<Thing>()
  for column, color in Color.all {
    for (noun, level) in [(Noun.taburete, 0), (:tortuga, -1), (:caja, 1), (:lampara, 2)] {
      things.push(a(noun, column, level, color))
    }
  }

  room(things)
}
