// Writes the sentences that are true of a picture.
part proofs/describe

import ./item { Item }
import ./meaning
import ./phrase { Phrase }
import ./scene { Scene, Thing }
import ./sentence { Place, Relation, Sentence }

// When a phrase names a color: only if that tells two things apart, or always, to practice
// adjectives.
pub type ColorWords = as_needed | always

// Returns them grouped by relation, and within that from the left of the picture to the right.
// None is about an extra, but each thing is named so as to tell it from the extras too.
pub fn sentences(picture: Scene, color_words: ColorWords, extras: [Item]) -> List<Sentence> {
  claim every said in result { meaning.is_true(said, picture.things) }
  claim every said in result {
    meaning.is_unambiguous(said, meaning.with_extras(picture.things, extras))
  } by {
    sentence.ambiguous_by_extras(said, picture.things, extras)
  }

  claim every said in result { said.has_one_reading() }

  // No relation in the picture goes unsaid.
  claim tells_every_relation(result, picture.things) and tells_every_between(result, picture.things)

  names = phrases(picture.things, color_words, extras)
  all = candidates(names)
  offered = all.filter(said => said.has_one_reading() and said.is_true_of(picture.things))
  proof nothing_goes_unsaid(picture.things, names, all, offered)
  offered
}

spec fn tells_every_relation(offered: [Sentence], things: [Thing]) -> Bool {
  every thing in things {
    every other in things {
      every relation: Relation {
        if meaning.relates(thing, relation, other, things) {
          any said in offered { tells(said, thing, relation, other) }
        }
      }
    }
  }
}

spec fn tells_every_between(offered: [Sentence], things: [Thing]) -> Bool {
  every thing in things {
    every left in things {
      every right in things {
        if stands_between(thing, left, right, things) {
          any said in offered { tells_between(said, thing, left, right) }
        }
      }
    }
  }
}

spec fn tells(said: Sentence, thing: Thing, relation: Relation, other: Thing) -> Bool {
  meaning.describes(said.subject, thing)
    and said.place is :at(told, landmark)
    and told == relation
    and meaning.describes(landmark, other)
}

spec fn stands_between(thing: Thing, left: Thing, right: Thing, things: [Thing]) -> Bool {
  meaning.relates(thing, :right_of, left, things)
    and meaning.relates(thing, :left_of, right, things)
}

spec fn tells_between(said: Sentence, thing: Thing, left: Thing, right: Thing) -> Bool {
  meaning.describes(said.subject, thing)
    and said.place is :between(first, second)
    and ((meaning.describes(first, left) and meaning.describes(second, right))
      or (meaning.describes(first, right) and meaning.describes(second, left)))
}

spec fn is_name_for(named: Phrase, thing: Thing, things: [Thing]) -> Bool {
  named.article is not :all_of and meaning.describes(named, thing) and meaning.refers(named, things)
}

// Returns the shortest phrase for each thing, and a plural for each group of things.
fn phrases(things: [Thing], color_words: ColorWords, extras: [Item]) -> List<Phrase> {
  claim every thing in things {
    any named in result { is_name_for(named, thing, things) }
  }

  claim every named in result { not named.could_mean_any(extras) }

  var found = List<Phrase>()
  from_the_left = things.sorted_by(each_one => (each_one.column, each_one.level))
  for at, thing in from_the_left {
    invariant every done in from_the_left[..at] {
      any named in found { is_name_for(named, done, things) }
    }

    invariant every named in found { not named.could_mean_any(extras) }

    spec earlier = found
    plain = Phrase { article: :the_only, noun: thing.noun }
    colored = Phrase { ..plain, color: thing.color }
    same_noun =
      things.count(other => plain.fits(other)) + extras.count(extra => plain.fits_item(extra))
    same_color =
      things.count(other => colored.fits(other)) + extras.count(extra => colored.fits_item(extra))
    color_helps = same_color < same_noun

    named = if color_helps or color_words is :always { colored } else { plain }
    if same_color == 1 {
      prove not named.could_mean_any(extras)
      found.push(named)
    } else {
      found.push_unique(Phrase { ..named, article: :one_of })
      found.push_unique(Phrase { ..named, article: :all_of })
    }

    prove is_name_for(
      Phrase { ..named, article: if same_color == 1 { :the_only } else { :one_of } },
      thing,
      things,
    )
    prove found.has(Phrase { ..named, article: if same_color == 1 { :the_only } else { :one_of } })
    prove every kept in earlier { found.has(kept) }
    if color_helps { found.push_unique(Phrase { ..plain, article: :all_of }) }
  }

  found
}

fn candidates(names: [Phrase]) -> List<Sentence> {
  claim has_every_candidate(result, names)
  claim every said in result { names.has(said.subject) and is_made_of(said.place, names) }

  var all = List<Sentence>()
  for at, relation in Relation.all {
    invariant every done in Relation.all[..at] {
      every subject in names {
        every landmark in names { all.has(Sentence { subject, place: :at(done, landmark) }) }
      }
    }

    // Only those names are used, so no sentence could mean an extra.
    invariant every said in all { names.has(said.subject) and is_made_of(said.place, names) }

    add_each(edit all, names, names.map(landmark => Place.at(relation, landmark)))
  }

  add_each(edit all, names, pairs(names))
  all
}

// Adds a sentence for each subject in each place.
fn add_each(edit all: List<Sentence>, subjects: [Phrase], places: [Place]) {
  claim every said in old all { all.has(said) }
  claim every said in all {
    (old all).has(said) or (subjects.has(said.subject) and places.has(said.place))
  }

  claim every subject in subjects {
    every place in places { all.has(Sentence { subject, place }) }
  }

  for subject in subjects { all.append(places.map(place => Sentence { subject, place })) }
}

// "Entre" means the same with its sides swapped, so each pair is tried in one order.
fn pairs(names: [Phrase]) -> List<Place> {
  claim every place in result { is_made_of(place, names) }
  claim every i in 0..names.size {
    every j in i..names.size { result.has(:between(names[i], names[j])) }
  }

  var found = List<Place>()
  for at, first in names {
    found.append(names[at..].map(second => Place.between(first, second)))
  }

  found
}
