// Sentences about where things are, and when they're true. A sentence has only words, and doesn't
// know which picture it was written for.
import ./grammar
import ./item { Item }
import ./meaning
import ./phrase { Phrase }
import ./scene { Thing }

pub table Relation | preposition: Str {
  on               | "encima"
  under            | "debajo"
  beside           | "al lado"
  left_of          | "a la izquierda"
  right_of         | "a la derecha"
}

// To put something between two things of one kind, give the same phrase twice.
pub type Place = at(Relation, Phrase) | between(Phrase, Phrase)
pub data Sentence { subject: Phrase, place: Place }

pub fn Sentence.phrases(self) -> List<Phrase> {
  match @place {
    :at(_, landmark) => [@subject, landmark]
    :between(first, second) => [@subject, first, second]
  }
}

// Returns whether the picture has the things that the sentence speaks of, wherever they are. No
// thing counts twice, so "un gato entre otros dos gatos" needs three cats.
pub fn Sentence.has_enough_in(self, things: [Thing]) -> Bool {
  claim result == meaning.has_its_things(self, things)

  @phrases().all(kind => things.count(thing => kind.fits(thing)) >= @fewest_of(kind))
}

fn Sentence.fewest_of(self, kind: Phrase) -> Int {
  @subject.fewest_of(kind) + match @place {
    :at(_, landmark) => landmark.fewest_of(kind)
    :between(first, second) if first == second =>
      Phrase { ..first, article: :all_of }.fewest_of(kind)
    :between(first, second) => first.fewest_of(kind) + second.fewest_of(kind)
  }
}

pub fn Sentence.refers_in(self, things: [Thing]) -> Bool {
  @subject.refers_in(things) and match @place {
    :at(_, landmark) => landmark.refers_in(things)
    :between(first, second) => first.refers_in(things) and second.refers_in(things)
  }
}

pub fn Sentence.could_mean_any(self, extras: [Item]) -> Bool {
  @phrases().any(named => named.could_mean_any(extras))
}

// Returns whether the two are wordings of one fact about these objects.
pub fn Sentence.means_the_same(self, other: Sentence, objects: [Item]) -> Bool {
  @subject.means_the_same(other.subject, objects) and match (@place, other.place) {
    (:at(relation, landmark), :at(its_relation, its_landmark)) =>
      relation == its_relation and landmark.means_the_same(its_landmark, objects)
    (:between(first, second), :between(its_first, its_second)) =>
      first.means_the_same(its_first, objects) and second.means_the_same(its_second, objects)
    else => false
  }
}

pub proof fn facts_go_by_objects(
  said: Sentence,
  other: Sentence,
  objects: List<Item>,
  things: [Thing],
) {
  require objects == things.map(thing => Item { noun: thing.noun, color: thing.color })
  claim said.means_the_same(other, objects) == meaning.is_one_fact(said, other, things)
}

pub proof fn ambiguous_by_extras(said: Sentence, things: [Thing], extras: List<Item>) {
  require meaning.is_true(said, things)
  claim said.could_mean_any(extras)
    != meaning.is_unambiguous(said, meaning.with_extras(things, extras))

  // Each "el gato" already has its one cat in the picture, so an extra that fits makes two.
  extras_add_up(said.subject, things, extras)
  match said.place {
    :at(_, landmark) => extras_add_up(landmark, things, extras)
    :between(first, second) => {
      // "Entre" has a phrase for each side.
      extras_add_up(first, things, extras)
      extras_add_up(second, things, extras)
    }
  }
}

proof fn extras_add_up(named: Phrase, things: [Thing], extras: [Item]) {
  claim meaning.how_many(named, meaning.with_extras(things, extras))
    == meaning.how_many(named, things) + extras.count(extra => named.fits_item(extra))
}

pub fn Sentence.is_true_of(self, things: [Thing]) -> Bool {
  claim result == meaning.is_true(self, things)
  claim if result { meaning.is_unambiguous(self, things) }

  if not @refers_in(things) { return false }
  if @subject.is_plural() {
    things.all(thing => not @subject.fits(thing) or @place.contains(thing, things))
  } else {
    things.any(thing => @subject.fits(thing) and @place.contains(thing, things))
  }
}

fn Place.contains(self, thing: Thing, things: [Thing]) -> Bool {
  match self {
    :at(relation, landmark) if landmark.is_plural() =>
      things.all(other => not landmark.fits(other) or relation.holds(thing, other, things))
    :at(relation, landmark) =>
      things.any(other => landmark.fits(other) and relation.holds(thing, other, things))
    :between(first, second) =>
      is_flanked(thing, first, second, things) or is_flanked(thing, second, first, things)
  }
}

fn is_flanked(thing: Thing, left: Phrase, right: Phrase, things: [Thing]) -> Bool {
  things.any(other => left.fits(other) and Relation.left_of.holds(other, thing, things))
    and things.any(other => right.fits(other) and Relation.right_of.holds(other, thing, things))
}

fn Relation.holds(self, thing: Thing, landmark: Thing, things: [Thing]) -> Bool {
  claim result == meaning.relates(thing, self, landmark, things)

  match self {
    :on => thing.is_on(landmark)
    :under => thing.shares_column(landmark) and thing.level < landmark.level
    :beside => (thing.end() == landmark.column or landmark.end() == thing.column)
      and (thing.shares_level(landmark) or thing.shares_height(landmark, things))
    :left_of => thing.end() <= landmark.column
    :right_of => landmark.end() <= thing.column
  }
}

// Some plurals can be read in two ways, so a student who's right might be marked wrong. "Los gatos
// están encima de las sillas" may give each cat a chair, and two cats in a row are "al lado de la
// mesa" though only one touches it.
pub fn Sentence.has_one_reading(self) -> Bool {
  if @subject.is_plural() and @phrases().any(named => named.article is :one_of) { return false }
  match @place {
    :at(:left_of | :right_of, _) => true
    :at(:on | :under, landmark) => not landmark.is_plural()
    :at(:beside, landmark) => not landmark.is_plural() and not @subject.is_plural()
    :between(first, second) => first == second or not (first.is_plural() or second.is_plural())
  }
}

pub fn Sentence.spanish(self) -> Text {
  claim result == grammar.wording(self)

  place = match @place {
    :at(relation, landmark) => "{relation.preposition} {after_de(@landmark_text(landmark))}"
    :between(first, second) if first == second => "entre {@pair_text(first)}"
    :between(first, second) => "entre {@landmark_text(first)} y {@landmark_text(second)}"
  }

  subject = @subject.spanish()
  match @subject.article {
    :the_only => "{capitalized(subject)} está {place}."
    :all_of => "{capitalized(subject)} están {place}."
    :one_of => "Hay {subject} {place}."
  }
}

// A second "un gato" is "otro gato".
fn Sentence.landmark_text(self, landmark: Phrase) -> Text {
  claim result == grammar.as_landmark(landmark, @subject)

  if landmark.article is not :one_of or landmark != @subject { return landmark.spanish() }
  "{another(landmark)} {landmark.without_article()}"
}

// If the subject is of the same kind, the two at its sides are "otros".
fn Sentence.pair_text(self, side: Phrase) -> Text {
  claim result == grammar.both_sides(side, @subject)

  both = Phrase { ..side, article: :all_of }
  others = if side.includes(@subject) { "{another(side)}s " } else { "" }
  if side.article is :one_of { return "{others}dos {both.without_article()}" }
  "{both.article_text()} {others}{both.without_article()}"
}

fn another(named: Phrase) -> Str {
  if named.noun.gender is :feminine { "otra" } else { "otro" }
}

fn after_de(words: Str) -> Text {
  if words.strip_prefix("el ") is some(rest) { "del {rest}" } else { "de {words}" }
}

// The text begins with an article, so its first letter is ASCII.
fn capitalized(text: Str) -> Text { "{text[..1].upper_ascii()}{text[1..]}" }
