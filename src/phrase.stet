// Noun phrases, such as "el gato", "una mesa roja" and "los peces azules".
import ./grammar
import ./item { Item, item_of }
import ./scene { Thing }
import ./words { Color, Gender, Noun }

// How many of the things that fit a description are meant.
pub type Article =
  | the_only  // el gato
  | one_of    // un gato
  | all_of    // los gatos

pub data Phrase { article: Article, noun: Noun, color: Color? = none }

pub fn Phrase.fits(self, thing: Thing) -> Bool { @fits_item(item_of(thing)) }

pub fn Phrase.fits_item(self, item: Item) -> Bool {
  item.noun == @noun and (@color is none or @color == item.color)
}

// Returns whether it's "el gato", and one of the extras could be taken for that cat.
pub fn Phrase.could_mean_any(self, extras: [Item]) -> Bool {
  @article is :the_only and extras.any(extra => @fits_item(extra))
}

// Returns whether they differ only in color words, and fit the same objects.
pub fn Phrase.means_the_same(self, other: Phrase, objects: [Item]) -> Bool {
  @article == other.article
    and @noun == other.noun
    and objects.all(item => @fits_item(item) == other.fits_item(item))
}

// Returns whether everything that fits `other` fits this too, as a black cat is a cat.
pub fn Phrase.includes(self, other: Phrase) -> Bool {
  other.noun == @noun and (@color is none or @color == other.color)
}

// Returns how many things of this kind the phrase speaks of, at the least.
pub fn Phrase.fewest_of(self, kind: Phrase) -> Int {
  if not kind.includes(self) { 0 } else if @is_plural() { 2 } else { 1 }
}

// Returns whether the right number of things fit for its article.
pub fn Phrase.refers_in(self, things: [Thing]) -> Bool {
  fitting = things.count(thing => @fits(thing))
  match @article {
    :the_only => fitting == 1
    :one_of => fitting >= 1
    :all_of => fitting >= 2
  }
}

table article_for(article: Article, gender: Gender, is_before_stressed_a: Bool) -> Str {
  :the_only | :feminine  | false => "la"
  :the_only | _          | _     => "el"
  :one_of   | :feminine  | false => "una"
  :one_of   | _          | _     => "un"
  :all_of   | :feminine  | _     => "las"
  :all_of   | :masculine | _     => "los"
}

pub fn Phrase.is_plural(self) -> Bool { @article is :all_of }

pub fn Phrase.spanish(self) -> Text {
  claim result == grammar.with_article(self)

  "{@article_text()} {@without_article()}"
}

pub fn Phrase.article_text(self) -> Str {
  article_for(@article, @noun.gender, @noun.starts_with_stressed_a())
}

pub fn Phrase.without_article(self) -> Text {
  claim result == if @article is :all_of { grammar.plural(self) } else { grammar.singular(self) }

  noun = if @is_plural() { @noun.plural } else { @noun.singular }
  color = @color else return noun
  adjective = match @noun.gender {
    :masculine => if @is_plural() { color.masculine_plural } else { color.masculine }
    :feminine => if @is_plural() { color.feminine_plural } else { color.feminine }
  }

  "{noun} {adjective}"
}
