// What a sentence means, for claims to refer to. It's written apart from the code that marks
// sentences, and calls none of it, so that a slip there can't change both.
part proofs/meaning

import ./item { Item }
import ./layout
import ./phrase { Phrase }
import ./scene { Scene, Thing }
import ./sentence { Place, Relation, Sentence }

pub spec fn is_true(said: Sentence, things: [Thing]) -> Bool {
  each_phrase_refers(said, things)
    and if said.subject.article is :all_of {
      every thing in things {
        if describes(said.subject, thing) { is_at(thing, said.place, things) }
      }
    } else {
      any thing in things {
        describes(said.subject, thing) and is_at(thing, said.place, things)
      }
    }
}

// No "el gato" in the sentence could mean two things.
pub spec fn is_unambiguous(said: Sentence, things: [Thing]) -> Bool {
  names_at_most_one(said.subject, things) and match said.place {
    :at(_, landmark) => names_at_most_one(landmark, things)
    :between(first, second) =>
      names_at_most_one(first, things) and names_at_most_one(second, things)
  }
}

// The things that there would be if the extras were placed too. They're only for counting, so any
// spot will do.
pub spec fn with_extras(things: [Thing], extras: [Item]) -> [Thing] {
  things + extras.map(extra => Thing { noun: extra.noun, color: extra.color, column: 0, level: 0 })
}

// The sentences differ only in color words, and each phrase fits the same things in both.
pub spec fn is_one_fact(said: Sentence, other: Sentence, things: [Thing]) -> Bool {
  opaque
  names_the_same(said.subject, other.subject, things) and match said.place {
    :at(relation, landmark) => other.place is :at(its_relation, its_landmark)
      and relation == its_relation
      and names_the_same(landmark, its_landmark, things)
    :between(first, second) => other.place is :between(its_first, its_second)
      and names_the_same(first, its_first, things)
      and names_the_same(second, its_second, things)
  }
}

pub spec fn names_the_same(named: Phrase, other: Phrase, things: [Thing]) -> Bool {
  Phrase { ..named, color: other.color } == other
    and every thing in things { describes(named, thing) == describes(other, thing) }
}

// The picture has a different thing for each one that the sentence names, wherever they stand.
pub spec fn has_its_things(said: Sentence, things: [Thing]) -> Bool {
  has_enough(said.subject, said, things) and match said.place {
    :at(_, landmark) => has_enough(landmark, said, things)
    :between(first, second) => has_enough(first, said, things) and has_enough(second, said, things)
  }
}

// So "otro gato" and "dos gatos" mean what they say: one cat can't make such a sentence true.
pub proof fn truth_takes_its_things(said: Sentence, things: [Thing]) {
  require is_true(said, things), said.has_one_reading(), things.size <= Size.max_items()
  claim has_its_things(said, things)

  // There are enough things of each kind that it names.
  enough_of(said.subject, said, things)
  match said.place {
    :at(_, landmark) => enough_of(landmark, said, things)
    :between(first, second) => {
      // "Entre" has a phrase for each side.
      enough_of(first, said, things)
      enough_of(second, said, things)
    }
  }
}

spec fn has_enough(kind: Phrase, said: Sentence, things: [Thing]) -> Bool {
  how_many(kind, things) >= how_many_named(kind, said)
}

// "Entre dos gatos" and "entre los gatos" name one cat for each side.
spec fn how_many_named(kind: Phrase, said: Sentence) -> Int {
  share(kind, said.subject) + match said.place {
    :at(_, landmark) => share(kind, landmark)
    :between(first, second) => if first == second {
      2 * min(share(kind, first), 1)
    } else {
      share(kind, first) + share(kind, second)
    }
  }
}

// "Los gatos negros" names at least two black cats, and so at least two cats.
spec fn share(kind: Phrase, named: Phrase) -> Int {
  if named.noun != kind.noun or (kind.color is some(color) and named.color != color) { return 0 }
  if named.article is :all_of { 2 } else { 1 }
}

spec fn names_at_most_one(named: Phrase, things: [Thing]) -> Bool {
  named.article is not :the_only or how_many(named, things) <= 1
}

pub spec fn describes(named: Phrase, thing: Thing) -> Bool {
  named.noun == thing.noun and if named.color is some(color) { color == thing.color } else { true }
}

pub spec fn how_many(named: Phrase, things: [Thing]) -> Int {
  things.count(thing => describes(named, thing))
}

pub spec fn refers(named: Phrase, things: [Thing]) -> Bool {
  how_many(named, things) > (if named.article is :all_of { 1 } else { 0 })
    and names_at_most_one(named, things)
}

spec fn each_phrase_refers(said: Sentence, things: [Thing]) -> Bool {
  refers(said.subject, things) and match said.place {
    :at(_, landmark) => refers(landmark, things)
    :between(first, second) => refers(first, things) and refers(second, things)
  }
}

spec fn is_at(thing: Thing, place: Place, things: [Thing]) -> Bool {
  match place {
    :at(relation, landmark) => if landmark.article is :all_of {
      every other in things {
        if describes(landmark, other) { relates(thing, relation, other, things) }
      }
    } else {
      has_landmark(thing, relation, landmark, things)
    }
    :between(first, second) => (has_landmark(thing, :right_of, first, things)
        and has_landmark(thing, :left_of, second, things))
      or (has_landmark(thing, :left_of, first, things)
        and has_landmark(thing, :right_of, second, things))
  }
}

spec fn has_landmark(thing: Thing, relation: Relation, landmark: Phrase, things: [Thing]) -> Bool {
  any other in things {
    describes(landmark, other) and relates(thing, relation, other, things)
  }
}

pub spec fn relates(thing: Thing, relation: Relation, other: Thing, things: [Thing]) -> Bool {
  is_left = last_column(thing) < other.column
  is_right = thing.column > last_column(other)
  match relation {
    :left_of => is_left
    :right_of => is_right
    // Nothing is on a thing that's under furniture.
    :on => not is_left and not is_right and thing.level > other.level and other.level != -1
    :under => not is_left and not is_right and thing.level < other.level
    :beside => (other.column - last_column(thing) == 1 or thing.column - last_column(other) == 1)
      and (thing.level == other.level
        or (thing.level <= 0 and other.level <= 0)
        or shared_height(thing, other, things) >= 1)
  }
}

// How many rows of pixels both are drawn in. It's negative if there are rows between them.
spec fn shared_height(thing: Thing, other: Thing, things: [Thing]) -> Int {
  min(top(thing, things), top(other, things)) - max(bottom(thing, things), bottom(other, things))
}

spec fn bottom(thing: Thing, things: [Thing]) -> Int {
  things.sum(base => if layout.rides_on(thing, base) { base.noun.height } else { 0 })
}

spec fn top(thing: Thing, things: [Thing]) -> Int { bottom(thing, things) + thing.noun.height }

// These check the definitions above, by what would mislead a student whatever the rules are.
pub proof fn prepositions_agree(thing: Thing, other: Thing, things: [Thing]) {
  claim relates(thing, :left_of, other, things) == relates(other, :right_of, thing, things)
  claim relates(thing, :beside, other, things) == relates(other, :beside, thing, things)
  claim if relates(thing, :on, other, things) { relates(other, :under, thing, things) }
  claim if relates(thing, :beside, other, things) {
    relates(thing, :left_of, other, things) or relates(thing, :right_of, other, things)
  }

  // A thing is in at most one direction from another, and in none from itself.
  claim Int(relates(thing, :on, other, things))
      + Int(relates(thing, :under, other, things))
      + Int(relates(thing, :left_of, other, things))
      + Int(relates(thing, :right_of, other, things))
    <= Int(thing != other)
}

// Saved exercises count on this, and wouldn't open without it.
pub proof fn neighbors_at_one_level_are_beside(left: Thing, right: Thing, things: [Thing]) {
  require left.end() == right.column, max(left.level, 0) == max(right.level, 0)
  claim relates(left, :beside, right, things) and relates(right, :beside, left, things)
}

pub proof fn only_tops_have_things_on_them(picture: Scene, thing: Thing, other: Thing) {
  require picture.things.has(thing), picture.things.has(other)
  claim if relates(thing, :on, other, picture.things) {
    other.noun.shape.has_top and not thing.noun.shape.is_furniture
  }
}

spec fn last_column(thing: Thing) -> Int { thing.column + thing.noun.shape.width - 1 }
