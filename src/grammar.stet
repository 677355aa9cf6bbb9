// How a sentence has to be worded, for claims to refer to. It's written apart from the code that
// writes sentences, and shares only the word list, so that a slip there can't change both.
import ./phrase { Phrase }
import ./sentence { Relation, Sentence }
import ./words { Noun }

pub spec fn wording(said: Sentence) -> [u8] {
  subject = said.subject
  opening = match subject.article {
    :the_only => singular_article(subject.noun, "El ", "La ") + singular(subject) + " está "
    :all_of => by_gender(subject.noun, "Los ", "Las ") + plural(subject) + " están "
    :one_of => "Hay " + with_article(subject) + " "
  }

  place = match said.place {
    :at(relation, landmark) => preposition(relation) + with_de(landmark, subject)
    :between(first, second) => if first == second {
      "entre " + both_sides(first, subject)
    } else {
      "entre " + as_landmark(first, subject) + " y " + as_landmark(second, subject)
    }
  }

  opening + place + "."
}

pub spec fn with_article(named: Phrase) -> [u8] {
  match named.article {
    :the_only => singular_article(named.noun, "el ", "la ") + singular(named)
    :one_of => singular_article(named.noun, "un ", "una ") + singular(named)
    :all_of => by_gender(named.noun, "los ", "las ") + plural(named)
  }
}

// "Otro gato negro" says that the subject is a black cat too, so it needs the very same words.
pub spec fn as_landmark(named: Phrase, subject: Phrase) -> [u8] {
  if named == subject and subject.article is :one_of {
    by_gender(named.noun, "otro ", "otra ") + singular(named)
  } else {
    with_article(named)
  }
}

pub spec fn with_de(named: Phrase, subject: Phrase) -> [u8] {
  if named.article is :the_only and takes_el(named.noun) {
    "del " + singular(named)
  } else {
    "de " + as_landmark(named, subject)
  }
}

pub spec fn both_sides(side: Phrase, subject: Phrase) -> [u8] {
  is_other = side.noun == subject.noun and (side.color is none or side.color == subject.color)
  before = match (side.article, is_other) {
    (:one_of, false) => "dos "
    (:one_of, true) => by_gender(side.noun, "otros dos ", "otras dos ")
    (_, false) => by_gender(side.noun, "los ", "las ")
    (_, true) => by_gender(side.noun, "los otros ", "las otras ")
  }

  before + plural(side)
}

spec fn preposition(relation: Relation) -> [u8] {
  match relation {
    :on => "encima "
    :under => "debajo "
    :beside => "al lado "
    :left_of => "a la izquierda "
    :right_of => "a la derecha "
  }
}

pub spec fn singular(named: Phrase) -> [u8] {
  color = named.color else return named.noun.singular
  named.noun.singular + " " + by_gender(named.noun, color.masculine, color.feminine)
}

pub spec fn plural(named: Phrase) -> [u8] {
  color = named.color else return named.noun.plural
  named.noun.plural + " " + by_gender(named.noun, color.masculine_plural, color.feminine_plural)
}

spec fn by_gender(noun: Noun, masculine: [u8], feminine: [u8]) -> [u8] {
  if noun.gender is :masculine { masculine } else { feminine }
}

spec fn takes_el(noun: Noun) -> Bool { noun.gender is :masculine or noun.starts_with_stressed_a() }

spec fn singular_article(noun: Noun, like_el: [u8], like_la: [u8]) -> [u8] {
  if takes_el(noun) { like_el } else { like_la }
}
