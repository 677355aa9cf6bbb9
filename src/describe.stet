// Writes the sentences that are true of a picture.
import ./meaning
import ./phrase { Phrase }
import ./scene { Scene, Thing }
import ./sentence { Relation, Sentence }

// When a phrase names a color: only if that tells two things apart, or always, to practice
// adjectives.
pub type ColorWords = as_needed | always

// Returns them grouped by relation, and within that from the left of the picture to the right.
pub fn sentences(picture: Scene, color_words: ColorWords) -> List<Sentence> {
  claim every said in result { meaning.is_true(said, picture.things) }
  claim every said in result { meaning.is_unambiguous(said, picture.things) }
  claim every said in result { said.has_one_reading() }

  candidates(phrases(picture.things, color_words))
    .filter(said => said.has_one_reading() and said.is_true_of(picture.things))
}

// Returns the shortest phrase for each thing, and a plural for each group of things.
fn phrases(things: [Thing], color_words: ColorWords) -> List<Phrase> {
  var found = List<Phrase>()
  for thing in things.sorted_by(each_one => (each_one.column, each_one.level)) {
    plain = Phrase { article: :the_only, noun: thing.noun }
    colored = Phrase { ..plain, color: thing.color }
    same_noun = things.count(other => plain.fits(other))
    same_color = things.count(other => colored.fits(other))
    color_helps = same_color < same_noun

    named = if color_helps or color_words is :always { colored } else { plain }
    if same_color == 1 {
      found.push(named)
    } else {
      found.push_unique(Phrase { ..named, article: :one_of })
      found.push_unique(Phrase { ..named, article: :all_of })
    }

    if color_helps { found.push_unique(Phrase { ..plain, article: :all_of }) }
  }

  found
}

fn candidates(names: [Phrase]) -> List<Sentence> {
  var all = List<Sentence>()
  for relation in Relation.all {
    for subject in names {
      for landmark in names {
        all.push(Sentence { subject, place: :at(relation, landmark) })
      }
    }
  }

  // "Entre" means the same with its sides swapped, so each pair is tried in one order.
  for subject in names {
    for i, first in names {
      for second in names[i..] {
        all.push(Sentence { subject, place: :between(first, second) })
      }
    }
  }

  all
}
