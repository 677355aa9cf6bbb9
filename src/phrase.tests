fn say(article: Article, noun: Noun, color: Color? = none) -> Text {
  Phrase { article, noun, color }.spanish()
}

test "articles and adjectives agree with their nouns" {
  expect say(:the_only, :gato) == "el gato"
  expect say(:the_only, :mesa, :rojo) == "la mesa roja"
  expect say(:one_of, :sofa, :blanco) == "un sofá blanco"
  expect say(:one_of, :flor, :amarillo) == "una flor amarilla"
  expect say(:all_of, :pez, :azul) == "los peces azules"
  expect say(:all_of, :lampara, :marron) == "las lámparas marrones"
}

test "águila takes el and un, and is still feminine" {
  expect say(:the_only, :aguila, :blanco) == "el águila blanca"
  expect say(:one_of, :aguila, :negro) == "un águila negra"
  expect say(:all_of, :aguila, :negro) == "las águilas negras"
}

// The word list spells out each form. This works them out by a textbook's rules instead.
fn plural_by_rule(word: Str) -> Text {
  if word.strip_suffix("ón") is some(stem) { return "{stem}ones" }
  if word.strip_suffix("z") is some(stem) { return "{stem}ces" }
  if ["a", "á", "e", "o"].any(vowel => word.ends_with(vowel)) { "{word}s" } else { "{word}es" }
}

test "every noun with every color follows the textbook" {
  noun = each(Noun.all)
  for color in Color.all {
    word = noun.singular
    is_feminine = word.ends_with("a") or word == "flor"
    takes_la = is_feminine and not word.starts_with("á")
    adjective: Text = if is_feminine and color.masculine.strip_suffix("o") is some(stem) {
      "{stem}a"
    } else {
      color.masculine
    }

    plural = "{plural_by_rule(word)} {plural_by_rule(adjective)}"
    expect say(:the_only, noun, color) == "{if takes_la { "la" } else { "el" }} {word} {adjective}"
    expect say(:one_of, noun, color) == "{if takes_la { "una" } else { "un" }} {word} {adjective}"
    expect say(:all_of, noun, color) == "{if is_feminine { "las" } else { "los" }} {plural}"
  }
}
