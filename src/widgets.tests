import ./reader { understood }
import ./rooms { a }
import ./sentence { Relation }

// What the help says of a preposition, and where that lets a cat be, as (column, level).
data Lesson { preposition: Str, explanation: Str, spots: List<(Int, Int)> }

const landmarks: List<Thing> = [
  a(:comoda, 1),
  a(:silla, 2),
  a(:caja, 2, 1),
  a(:libro, 3),
  a(:flor, 5),
]

const cat_spots: List<(scene.Column, scene.Level)> = [
  (0, 0),   // to the left of everything
  (1, 1),   // on the dresser, by the chair's back
  (2, -1),  // under the chair
  (2, 2),   // on the box that's on the chair
  (3, 1),   // on the book, by the chair's leg
  (4, 0),   // between the book and the flower
  (6, 0),   // to the right of everything
]

fn lesson(relation: Relation) -> Lesson {
  match relation {
    :on => Lesson {
      preposition: "encima de",
      explanation: "on it, or on a pile that's on it",
      spots: [(2, 2)],
    }
    :under => Lesson {
      preposition: "debajo de",
      explanation: "anywhere directly below it",
      spots: [(2, -1)],
    }
    :beside => Lesson {
      preposition: "al lado de",
      explanation: "next to it with no gap: at the same level in a pile, or at least partly at the same height. Backs, arms and headboards don't count",
      spots: [(3, 1)],
    }
    :left_of => Lesson {
      preposition: "a la izquierda de",
      explanation: "anywhere to the left of it, as you see it",
      spots: [(0, 0), (1, 1)],
    }
    :right_of => Lesson {
      preposition: "a la derecha de",
      explanation: "anywhere to the right of it",
      spots: [(3, 1), (4, 0), (6, 0)],
    }
  }
}

const between = Lesson {
  preposition: "entre",
  explanation: "with one to the left and the other to the right",
  spots: [(3, 1), (4, 0)],
}

// Returns each preposition's explanation, from the help in the smallest window.
fn explanations() -> Map<Text, Text> {
  var session = ui.Session.new((picture.width, min_rows))
  frame = session.render((edit provider) => with ui.View = edit provider {
    _ = help_dialog("", prepositions)
  })

  lines = frame.text()
    .lines()
    .filter_map(line => line.split_text("│ ").get(1))
    .map(line => line.trim_suffix("│").trim_end())
  part = lines.join("\n").split_text("\n\n").list().first_where(text => text.contains("encima"))
    else panic("it has no prepositions")

  var found = Map<Text, Text>()
  for row in part.trim().replace("\n ", " ").lines() {
    (preposition, some(rest)) = row.cut_text("  ") else panic("nothing explains {row}")
    found[preposition] = rest.words().list().join(" ")
  }

  found
}

test "the help explains each preposition as it's marked" {
  lessons = Relation.all.map(lesson) + [between]
  expect explanations().size == lessons.size
  for taught in lessons {
    expect explanations().get(taught.preposition) == taught.explanation

    landmark = if taught == between { "la silla y la flor" } else { "la silla" }
    said =
      understood("El gato está {taught.preposition} {landmark}.") else panic("it isn't Spanish")
    for (column, level) in cat_spots {
      things = rooms.room(landmarks + [a(:gato, column, level)]).things
      expect said.is_true_of(things) == taught.spots.has((column, level))
    }
  }
}
