import ./phrase { Article }
import ./reader { understood }
import ./rooms { a, all, is_at, is_between, one, the, two_cats }
import ./words { Color, Noun }

// Returns the relations that the cat has to the table.
fn cat_to_table(cat: Thing) -> List<Relation> {
  Relation.all.filter(relation => {
    is_at(the(:gato), relation, the(:mesa)).is_true_of([a(:mesa, 2), cat])
  })
}

test "a cat's relations to a table" {
  expect cat_to_table(a(:gato, 0)) == [:left_of]
  expect cat_to_table(a(:gato, 1)) == [:beside, :left_of]
  expect cat_to_table(a(:gato, each(2, 3), 1)) == [:on]
  expect cat_to_table(a(:gato, each(2, 3), -1)) == [:under]
  expect cat_to_table(a(:gato, 4)) == [:beside, :right_of]
  expect cat_to_table(a(:gato, 7)) == [:right_of]
}

test "on goes through a pile, but not through a table" {
  things = [a(:mesa, 0), a(:libro, 0, 1), a(:gato, 0, 2), a(:caja, 0, -1)]
  expect is_at(the(:gato), :on, the(:libro)).is_true_of(things)
  expect is_at(the(:gato), :on, the(:mesa)).is_true_of(things)
  expect not is_at(the(:gato), :on, the(:caja)).is_true_of(things)
  expect not is_at(the(:mesa), :on, the(:caja)).is_true_of(things)
}

test "what's under a table is beside what's on the floor, and not what's on top" {
  things = [a(:mesa, 0), a(:gato, 0, 1), a(:perro, 1, -1), a(:silla, 2)]
  expect not is_at(the(:gato), :beside, the(:perro)).is_true_of(things)
  expect is_at(the(:perro), :beside, the(:silla)).is_true_of(things)
}

test "between takes its two sides in either order" {
  said = is_between(the(:gato), the(:silla), the(:flor))
  expect said.is_true_of([a(:silla, 0), a(:gato, 3), a(:flor, 4)])
  expect said.is_true_of([a(:flor, 0), a(:gato, 3), a(:silla, 4)])
  expect not said.is_true_of([a(:flor, 0), a(:silla, 3), a(:gato, 4)])
  expect not said.is_true_of([a(:flor, 0), a(:silla, 3), a(:gato, 3, 1)])
}

test "the cat is never true where two cats fit" {
  things = two_cats().things
  expect not is_at(the(:gato), :on, the(:mesa)).is_true_of(things)
  expect not is_at(the(:lampara), :right_of, the(:gato)).is_true_of(things)
  expect is_at(the(:gato, :negro), :on, the(:mesa)).is_true_of(things)
  expect is_at(one(:gato), :on, the(:mesa)).is_true_of(things)
}

test "a plural is about all of them, and needs two" {
  expect is_at(all(:gato), :left_of, the(:lampara)).is_true_of(two_cats().things)
  expect not is_at(all(:gato), :on, the(:mesa)).is_true_of(two_cats().things)
  expect not is_at(all(:gato), :on, the(:mesa)).is_true_of([a(:mesa, 0), a(:gato, 0, 1)])
  expect not is_at(all(:gato), :on, the(:mesa)).is_true_of([a(:mesa, 0)])
}

test "a thing has no relation to itself" {
  expect not is_at(one(:mesa), each(Relation.all), one(:mesa)).is_true_of([a(:mesa, 0)])
}

test "plurals that can be read in two ways are known" {
  expect is_at(all(:gato), :on, the(:mesa)).has_one_reading()
  expect is_between(the(:flor), all(:gato), all(:gato)).has_one_reading()
  expect not is_at(all(:gato), :on, all(:silla)).has_one_reading()
  expect not is_at(all(:gato), :on, one(:silla)).has_one_reading()
  expect not is_at(all(:gato), :beside, the(:mesa)).has_one_reading()
  expect not is_between(the(:flor), all(:gato), the(:mesa)).has_one_reading()
}

// The claims take has_one_reading on trust, so this tries it on every choice of articles.
test "just these plurals have one reading" {
  var plurals = List<Text>()
  for subject in phrases_of([:gato], []) {
    for first in phrases_of([:silla], []) {
      said = Relation.all.map(relation => is_at(subject, relation, first))
        + (phrases_of([:mesa], []) + [first]).map(second => is_between(subject, first, second))
      for sentence in said {
        if not sentence.phrases().any(named => named.is_plural()) {
          expect sentence.has_one_reading()
        } else if sentence.has_one_reading() {
          plurals.push_unique(sentence.spanish())
        }
      }
    }
  }

  expect plurals == [
    "El gato está a la izquierda de las sillas.",
    "El gato está a la derecha de las sillas.",
    "El gato está entre las sillas.",
    "Hay un gato a la izquierda de las sillas.",
    "Hay un gato a la derecha de las sillas.",
    "Hay un gato entre las sillas.",
    "Los gatos están encima de la silla.",
    "Los gatos están debajo de la silla.",
    "Los gatos están a la izquierda de la silla.",
    "Los gatos están a la derecha de la silla.",
    "Los gatos están entre la silla y la mesa.",
    "Los gatos están entre las sillas.",
    "Los gatos están a la izquierda de las sillas.",
    "Los gatos están a la derecha de las sillas.",
  ]
}

test "de and el become del, and no other article contracts" {
  expect is_at(the(:gato), :on, the(:sofa)).spanish() == "El gato está encima del sofá."
  expect is_at(the(:gato), :under, the(:mesa)).spanish() == "El gato está debajo de la mesa."
  expect is_at(the(:flor), :beside, the(:aguila, :blanco)).spanish()
    == "La flor está al lado del águila blanca."
  expect is_at(the(:pez), :left_of, all(:raton)).spanish()
    == "El pez está a la izquierda de los ratones."
  expect is_at(the(:pez), :right_of, one(:raton)).spanish()
    == "El pez está a la derecha de un ratón."
  expect is_between(the(:cama), the(:reloj), the(:caja)).spanish()
    == "La cama está entre el reloj y la caja."
}

test "the verb goes with the subject" {
  expect is_at(all(:tortuga, :verde), :under, the(:cama)).spanish()
    == "Las tortugas verdes están debajo de la cama."
  expect is_at(one(:gato), :on, the(:mesa)).spanish() == "Hay un gato encima de la mesa."
}

test "two of a kind" {
  expect is_at(one(:gato), :beside, one(:gato)).spanish() == "Hay un gato al lado de otro gato."
  expect is_at(one(:aguila), :left_of, one(:aguila)).spanish()
    == "Hay un águila a la izquierda de otra águila."
  expect is_between(the(:flor), all(:gato), all(:gato)).spanish() == "La flor está entre los gatos."
  expect is_between(the(:flor), one(:pez, :gris), one(:pez, :gris)).spanish()
    == "La flor está entre dos peces grises."
  expect is_between(one(:silla), one(:silla), one(:silla)).spanish()
    == "Hay una silla entre otras dos sillas."
  expect is_between(the(:silla, :rojo), all(:silla), all(:silla)).spanish()
    == "La silla roja está entre las otras sillas."
  expect is_between(the(:gato, :negro), all(:gato, :gris), all(:gato, :gris)).spanish()
    == "El gato negro está entre los gatos grises."
  expect is_between(one(:gato), the(:mesa), one(:gato)).spanish()
    == "Hay un gato entre la mesa y otro gato."
}

test "no sentence says de el or a el" (said: Sentence) {
  expect not said.spanish().contains(" de el ") and not said.spanish().contains(" a el ")
}

// Every phrase that can be made of these words.
fn phrases_of(nouns: [Noun], colors: [Color]) -> List<Phrase> {
  var made = List<Phrase>()
  for article in Article.all {
    for noun in nouns {
      made.push(Phrase { article, noun })
      for color in colors { made.push(Phrase { article, noun, color }) }
    }
  }

  made
}

fn expect_understood(said: Sentence) {
  // One thing can't be on both sides, so this is never true, and never shown.
  if said.place is :between(first, second) and first == second and first.article is :the_only {
    return
  }

  expect understood(said.spanish()) == said
}

// Two nouns and two colors give every way in which phrases can be alike or differ.
test "every form of sentence reads back as what's marked" {
  phrases = phrases_of([:gato, :aguila], [:negro, :blanco])
  subject = each(phrases)
  for first in phrases {
    for relation in Relation.all { expect_understood(is_at(subject, relation, first)) }
    for second in phrases { expect_understood(is_between(subject, first, second)) }
  }
}

test "every phrase reads back in each part of a sentence" {
  for named in phrases_of([each(Noun.all)], Color.all) {
    for other in [named, the(:mesa)] {
      expect_understood(is_at(other, :beside, named))
      expect_understood(is_between(other, named, named))
      expect_understood(is_between(other, named, the(:flor)))
      expect_understood(is_between(other, the(:flor), named))
    }
  }
}

test "any sentence reads back as what's marked" (said: Sentence) { expect_understood(said) }
