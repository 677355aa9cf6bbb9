// The sheets of Ana, Luis and María José, for tests that run whole copies of the program.
import server/scenarios { CommandResult, run_command, write_file }
import ./classroom { in_class, text_of }
import ./exercise { Exercise }
import ./rooms { a }
import ./samples { example }
import ./scene { Column, Spot, Thing }
import ./sheet { Sheet }

pub fn hand_out() {
  expect run_command(`handout e.json class Ana Luis "María José"`) == CommandResult {
    stdout: "Wrote class/Ana.json\nWrote class/Luis.json\nWrote class/María José.json\n",
  }
}

pub fn with_lamp_moved() -> Exercise {
  made = Exercise.from_json(example)
  made.with_picture(made.picture.moving(a(:lampara, 6, 0, :rojo), Spot { column: 7, level: 0 }))
}

const furniture_and_duck: List<Thing> = [
  a(:sillon, 0, 0, :verde),
  a(:pato, 0, 1, :amarillo),
  a(:mesa, 2),
]

// This is right if the lamp is anywhere to the right of the table.
pub fn with_lamp_at(column: Column) -> List<Thing> {
  furniture_and_duck
    + [a(:gato, 3, 1, :negro), a(:gato, 2, -1, :blanco), a(:lampara, column, 0, :rojo)]
}

pub const anas_picture = with_lamp_at(7)

pub const luis_picture = furniture_and_duck + [a(:gato, 3, 1, :blanco), a(:gato, 2, -1, :negro)]

pub fn write_picture(path: Str, picture: [Thing]) {
  write_file(path, Sheet { ..Sheet.from_json(text_of(path)), picture }.to_json())
}

// Ana has it all right. Luis has swapped the cats, and left the lamp in the tray.
pub fn after_the_quiz(scene: fn()) {
  in_class(() => {
    hand_out()
    write_picture("class/Ana.json", anas_picture)
    write_picture("class/Luis.json", luis_picture)
    scene()
  })
}

pub fn damage_two_sheets() {
  write_picture("class/Luis.json", luis_picture + [a(:gato, 6, 0, :negro)])
  whole = text_of("class/María José.json")
  write_file("class/María José.json", whole.first_bytes(whole.size / 2))
}

pub const grade_all = `grade e.json class/Luis.json class/Ana.json "class/María José.json"`

pub const class_report = """
  Luis: 1/5, wrong 2 3, unplaced 4 5
  Ana: 5/5
  María José: not started

  1. 2/2 El pato está encima del sillón.
  2. 1/2 El gato negro está encima de la mesa.
  3. 1/2 El gato blanco está debajo de la mesa.
  4. 1/2 La lámpara está a la derecha de los gatos.
  5. 1/2 La mesa está entre el sillón y la lámpara.

  """

// Returns the report on one student, which has the same count for each sentence.
pub fn report_on_one(line: Str, count: Str) -> Text {
  sentences = class_report.cut_text("\n\n").1 else panic("it has no blank line")
  "{line}\n\n{sentences.replace("2/2", count).replace("1/2", count)}"
}
