// Reads Spanish as a strict teacher would, with only the words to go by. It shares the word list
// with the code that writes sentences, and nothing else.
import ./phrase { Article, Phrase }
import ./sentence { Place, Relation, Sentence }
import ./words { Color, Gender, Noun }

// What can come before a noun. The last form is for a feminine noun such as "águila".
table Determiner | article: Article | is_plural: Bool | is_other: Bool | forms: Str {
  the            | :the_only        | false           | false          | "el,la,el"
  a              | :one_of          | false           | false          | "un,una,un"
  another        | :one_of          | false           | true           | "otro,otra,otra"
  two            | :one_of          | true            | false          | "dos,dos,dos"
  two_others     | :one_of          | true            | true           | "otros dos,otras dos,otras dos"
  the_plural     | :all_of          | true            | false          | "los,las,las"
  the_others     | :all_of          | true            | true           | "los otros,las otras,las otras"
}

data Mention { determiner: Determiner, named: Phrase }

fn adjective(color: Color, gender: Gender, is_plural: Bool) -> Str {
  match (gender, is_plural) {
    (:masculine, false) => color.masculine
    (:feminine, false) => color.feminine
    (:masculine, true) => color.masculine_plural
    (:feminine, true) => color.feminine_plural
  }
}

// This is none unless every word agrees with the noun.
fn mention(text: Str) -> Mention? {
  words = text.words().list()
  at = try words.find_where(
    word => Noun.all.any(noun => word == noun.singular or word == noun.plural)
  )
  noun = try Noun.all.first_where(noun => words[at] == noun.singular or words[at] == noun.plural)
  is_plural = words[at] == noun.plural
  form = if noun.gender is :masculine { 0 } else if noun.singular.starts_with("á") { 2 } else { 1 }
  before = words[..at].join(" ")
  determiner = try Determiner.all.first_where(
    known => known.is_plural == is_plural and known.forms.split(',').get(form) == before
  )

  color: Color? = match words[at + 1..] {
    [] => none
    [word] => try Color.all.first_where(known => adjective(known, noun.gender, is_plural) == word)
    else => return none
  }

  Mention { determiner, named: Phrase { article: determiner.article, noun, color } }
}

// Returns whether the subject is one of the things that these words describe.
fn is_among(subject: Phrase, kind: Phrase) -> Bool {
  subject.noun == kind.noun and (kind.color is none or kind.color == subject.color)
}

// A phrase that names one landmark, or all of a kind.
fn landmark(text: Str, subject: Phrase) -> Phrase? {
  Mention { determiner, named } = try mention(text)
  is_right = match determiner {
    :the | :the_plural => true
    // "Un gato" isn't said twice, and "otro gato blanco" would make the subject a white cat.
    :a => named != subject
    :another => is_among(subject, named)
    :two | :two_others | :the_others => false
  }

  if is_right { named } else { none }
}

// A plural after "entre" stands for both sides.
fn both_sides(text: Str, subject: Phrase) -> Phrase? {
  Mention { determiner, named } = try mention(text)
  if determiner.is_plural and determiner.is_other == is_among(subject, named) {
    named
  } else {
    none
  }
}

const prepositions: List<(Str, Relation)> = [
  (" encima ", :on),
  (" debajo ", :under),
  (" al lado ", :beside),
  (" a la izquierda ", :left_of),
  (" a la derecha ", :right_of),
]

fn without_de(text: Str) -> Text? {
  if text.strip_prefix("del ") is some(rest) { return "el {rest}" }
  if text.starts_with("de el ") { return none }
  copy try text.strip_prefix("de ")
}

// Reads the subject and its verb. Only "hay" goes with "un", and only "están" with a plural.
fn subject_of(text: Str) -> Phrase? {
  if text.strip_prefix("Hay ") is some(rest) { return introduced(rest, :a) }
  if text.get(0) is not some('A'..='Z') { return none }
  lowered = "{text[..1].lower_ascii()}{text[1..]}"
  if lowered.strip_suffix(" están") is some(rest) { return introduced(rest, :the_plural) }
  introduced(try lowered.strip_suffix(" está"), :the)
}

fn introduced(text: Str, determiner: Determiner) -> Phrase? {
  found = try mention(text)
  if found.determiner == determiner { found.named } else { none }
}

// Returns what the text says, or none if it isn't good Spanish.
pub fn understood(text: Str) -> Sentence? {
  body = try text.strip_suffix(".")
  if body != body.words().list().join(" ") { return none }
  for (preposition, relation) in prepositions {
    (before, some(after)) = body.cut_text(preposition) else continue
    subject = try subject_of(before)
    return Sentence { subject, place: :at(relation, try landmark(try without_de(after), subject)) }
  }

  (before, sides) = body.cut_text(" entre ")
  subject = try subject_of(before)
  Sentence { subject, place: try between(try sides, subject) }
}

fn between(text: Str, subject: Phrase) -> Place? {
  (left, some(right)) = text.cut_text(" y ") else {
    side = try both_sides(text, subject)
    return :between(side, side)
  }

  // Nobody says "entre un gato y un gato".
  if left == right { return none }
  :between(try landmark(left, subject), try landmark(right, subject))
}

// Returns the mark and the words of each sentence on the screen, joining up one that has wrapped.
pub fn rows_on(screen: Str, marks: [Str]) -> List<(Text, Text)> {
  var rows = List<(Text, Text)>()
  for line in screen.replace("┃", "").lines() {
    if marks.first_where(mark => line.starts_with("{mark} ")) is some(mark) {
      rows.push((mark, line.trim_prefix(mark).trim()))
    } else if not rows.is_empty() and line.starts_with(" ") and not line.is_blank() {
      rows[rows.size - 1].1.add(" {line.trim()}")
    }
  }

  rows
}

test "the reader refuses bad Spanish" {
  text = each(
    "La gato está encima de la mesa.",
    "El gato negra está encima de la mesa.",
    "La águila está encima de la mesa.",
    "Los gatos negro están encima de la mesa.",
    "Los gatos está encima de la mesa.",
    "El gato están encima de la mesa.",
    "Un gato está encima de la mesa.",
    "Hay el gato encima de la mesa.",
    "el gato está encima de la mesa.",
    "El gato está encima de el sofá.",
    "El gato está encima del mesa.",
    "El gato está entre la mesa.",
    "Hay un gato al lado de un gato.",
    "Hay un gato negro a la izquierda de otro gato blanco.",
    "Hay un gato entre dos gatos.",
    "La flor está entre otros dos gatos.",
  )

  expect understood(text) is none
}
