import ./rooms { Stamp, a, full_room, is_at, is_between, room, stamped, two_cats }

fn spanish(picture: Scene, color_words: ColorWords = :as_needed) -> List<Text> {
  sentences(picture, color_words, []).map(said => said.spanish())
}

test "a table, two cats and a lamp" {
  expect spanish(two_cats()) == [
    "El gato negro está encima de la mesa.",
    "La mesa está debajo del gato negro.",
    "El gato blanco está debajo de la mesa.",
    "La mesa está a la izquierda de la lámpara.",
    "El gato negro está a la izquierda del gato blanco.",
    "El gato negro está a la izquierda de la lámpara.",
    "Los gatos están a la izquierda de la lámpara.",
    "El gato blanco está a la izquierda de la lámpara.",
    "El gato blanco está a la derecha del gato negro.",
    "La lámpara está a la derecha de la mesa.",
    "La lámpara está a la derecha del gato negro.",
    "La lámpara está a la derecha de los gatos.",
    "La lámpara está a la derecha del gato blanco.",
    "El gato blanco está entre el gato negro y la lámpara.",
  ]
}

test "there's nothing to say about one thing, or none" {
  expect spanish(room([])).is_empty() and spanish(room([a(:mesa, 0)])).is_empty()
}

test "twins are un gato or los gatos" {
  said = spanish(room([a(:gato, 0), a(:flor, 2), a(:gato, 4)]))
  expect said.has("Hay un gato a la izquierda de la flor.")
  expect said.has("La flor está entre los gatos.")
  expect not said.any(text => text.lower_ascii().contains("el gato"))
}

test "colors can be named even where they aren't needed" {
  expect spanish(two_cats(), :always).has("La lámpara roja está a la derecha de la mesa marrón.")
}

test "a cat is told apart from an extra cat, and nothing is said about an extra" {
  picture = room([a(:mesa, 0), a(:gato, 0, 1, :negro)])
  (extra, expected) = each(
    (Item { noun: :perro, color: :negro }, "El gato está encima de la mesa."),
    (Item { noun: :gato, color: :gris }, "El gato negro está encima de la mesa."),
    (Item { noun: :gato, color: :negro }, "Hay un gato encima de la mesa."),
  )

  offered = sentences(picture, :as_needed, [extra])
  expect offered.size == 2 and offered[0].spanish() == expected
}

test "los gatos is still offered with a third cat as an extra" {
  expect sentences(two_cats(), :as_needed, [Item { noun: :gato, color: :gris }])
    == sentences(two_cats(), :as_needed, [])
}

test "the words never say the cat when two cats fit" (stamps: List<Stamp>, words: ColorWords) {
  picture = stamped(stamps)
  texts = spanish(picture, words).map(text => text.lower_ascii())
  cats = picture.things.filter(thing => thing.noun is :gato)
  for text in texts {
    for _, rest in text.split_text("el gato").list()[1..] {
      fitting = cats.count(cat => {
        if cat.color is :negro {
          not rest.starts_with(" blanco")
        } else {
          not rest.starts_with(" negro")
        }
      })

      expect fitting == 1
    }
  }

  expect Set.of(texts).size == texts.size
}

test "a color is named just where it tells things apart, and twins are un gato" (
  stamps: List<Stamp>,
  words: ColorWords,
) {
  picture = stamped(stamps.first_items(12))
  for named in sentences(picture, words, []).flat_map(said => said.phrases()) {
    colors =
      Set.of(picture.things.filter(thing => thing.noun == named.noun).map(thing => thing.color))

    // "Los gatos" can still speak of cats of several colors.
    if named.is_plural() and named.color is none and colors.size > 1 { continue }
    expect (named.color is not none) == (words is :always or colors.size > 1)
    expect (named.article is :the_only) == (picture.things.count(thing => named.fits(thing)) == 1)
  }
}

// A sentence about one thing, with its color, that's true if it has the relation.
fn exactly(thing: Thing) -> Phrase { rooms.one(thing.noun, thing.color) }

test "no relation goes unsaid" (stamps: List<Stamp>, words: ColorWords) {
  picture = stamped(stamps.first_items(12))
  offered = sentences(picture, words, [])
  for thing in picture.things {
    about = offered.filter(said => said.subject.fits(thing))
    for other in picture.things {
      for relation in Relation.all {
        if not is_at(exactly(thing), relation, exactly(other)).is_true_of(picture.things) {
          continue
        }

        expect about.any(
          said => said.place is :at(r, landmark) and r == relation and landmark.fits(other)
        )
      }

      for third in picture.things {
        if not is_between(exactly(thing), exactly(other), exactly(third))
            .is_true_of(picture.things) {
          continue
        }

        expect about.any(
          said => said.place is :between(first, second)
            and ((first.fits(other) and second.fits(third))
              or (first.fits(third) and second.fits(other)))
        )
      }
    }
  }
}

test "a full room" {
  // Each of the 56 choices of three columns has 4 * 4 * 4 choices of things.
  said = sentences(full_room(), :as_needed, [])
  expect said.count(each_one => each_one.place is :between(_, second) and not second.is_plural())
    == 56 * 64
}
