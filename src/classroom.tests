// Sets up a simulated machine, for tests that run whole copies of the program.
import server/scenarios { read_file, run_command }
import ./item { Item }
import ./keys { down, left, right, up }
import ./main
import ./rooms { spare }
import ./samples { example }
import ./terminals { quit, start }
import ./words { Color, Noun }

// Runs the scene on a machine that has the example as e.json.
pub fn in_class(scene: fn()) {
  scenarios.run(main.main, autostart: false, files: [("e.json", example)], scene: scene)
}

pub fn text_of(path: Str) -> Text { read_file(path) else panic("{path} is missing") }

pub fn expect_refusal(command: Str, reason: Str) {
  refused = run_command(command)
  expect refused.exit_code == 1 and refused.stdout.is_empty()
  expect refused.stderr.starts_with("escena: ") and refused.stderr.contains(reason)
}

// What "To place" starts at, and three things that she makes extras.
pub const first_choice = spare(:mesa)
pub const dog = spare(:perro)
pub const chair = spare(:silla, :verde)
pub const cat = spare(:gato, :gris)

// Returns the teacher's keys that change "To place" from one thing to another.
pub fn choose(from: Item, to: Item) -> Text {
  "n".repeat((Int(to.noun) - Int(from.noun)).floor_mod(Noun.all.size))
    + "c".repeat((Int(to.color) - Int(from.color)).floor_mod(Color.all.size))
}

// The example has a green chair, a gray cat and a brown dog as its extras.
pub fn with_three_extras(scene: fn()) {
  in_class(() => {
    keys = "{choose(first_choice, dog)}e{choose(dog, chair)}e{choose(chair, cat)}e"
    expect quit(start("make e.json"), "{keys}sq") == 0
    scene()
  })
}

// A student's keys for the example with those extras. An armchair or a chair goes between the two.
pub const table_and_cats = "{left} {right}{up}nn {left}{down}{down} {left}{left}"
pub const duck_and_lamp = "{up}nn {right.repeat(6)} "
