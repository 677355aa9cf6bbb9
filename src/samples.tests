// Exercises for other tests to use.
import ./describe
import ./exercise { Exercise }
import ./item { Item }
import ./rooms { is_at, the, two_cats, with_extras }
import ./scene { Scene }

// The file that README.md has a student play, with six things and five sentences.
pub const example: [u8] = embed "../examples/two-cats.json"

pub const black_cat_on_table = is_at(the(:gato, :negro), :on, the(:mesa))
pub const lamp_right_of_table = is_at(the(:lampara), :right_of, the(:mesa))

// The room with two cats, and just those two sentences.
pub fn cat_and_lamp() -> Exercise {
  var made = Exercise.empty().with_picture(two_cats())
  made.toggle(black_cat_on_table)
  made.toggle(lamp_right_of_table)
  made
}

// Picks all that the teacher is offered.
pub fn with_every_sentence(picture: Scene, extras: [Item] = []) -> Exercise {
  var made = with_extras(Exercise.empty(), extras).with_picture(picture)
  for said in describe.sentences(picture, :as_needed, made.extras) { made.toggle(said) }
  made
}
