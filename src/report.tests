import ./rooms { Stamp, a, is_at, stamped, the }
import ./samples { black_cat_on_table, cat_and_lamp, lamp_right_of_table, with_every_sentence }
import ./scene { Spot }
import ./student { Student }

const anas = Sheet {
  ..Sheet.blank("Ana", cat_and_lamp()),
  picture: [a(:mesa, 0), a(:gato, 0, -1, :negro)],
}

test "nothing but the picture changes a grade" {
  easy = is_at(the(:gato, :negro), :under, the(:mesa))
  text = each(
    anas.to_json(),
    anas.to_json().replace(`"name"`, `"score": 2, "marks": ["right", "right"], "name"`),
    Sheet { ..anas, sentences: [easy, easy, lamp_right_of_table, black_cat_on_table] }.to_json(),
  )

  var report = Report.new(cat_and_lamp())
  report.add(Sheet.from_json(text), 0)
  expect report.lines() == [
    "Ana: 0/2, wrong 1, unplaced 2",
    "",
    "1. 0/1 El gato negro está encima de la mesa.",
    "2. 0/1 La lámpara está a la derecha de la mesa.",
  ]
}

test "a name is graded once in any case, and a sheet that's left out doesn't use it up" {
  var report = Report.new(cat_and_lamp())
  expect report.add(Sheet { ..anas, sentences: [] }, 0) fails BadSheet { .. }
  expect report.lines().is_empty()

  report.add(anas, 1)
  before = report.lines()
  report.add(Sheet.blank("ANA", cat_and_lamp()), 2)
  expect report.lines() == before
  expect report.left_out(["0.json", "1.json", "2.json"]).map(line => "{line}")
    == ["escena: left out 2.json: the sheet that counts for ANA is 1.json"]
}

test "a class's report agrees with the marks in practice" (
  stamps: List<Stamp>,
  class: List<List<Spot>>,
) {
  made = with_every_sentence(stamped(stamps.first_items(5)))
  var report = Report.new(made), expected = List<Text>()
  var started = 0, right = List.filled(made.sentences.size, 0)
  for number, spots in [[]] + class.first_items(4) {
    var student = Student.new(made)
    for spot in spots { student.apply(:place(spot)) }
    picture = student.attempt.picture.things
    report.add(
      Sheet.from_json(Sheet { ..Sheet.blank("S{number}", made), picture }.to_json()),
      number,
    )
    if picture.is_empty() {
      expected.push("S{number}: not started")
      continue
    }

    started += 1
    var score = 0, wrong = ", wrong", unplaced = ", unplaced"
    for at, said in made.sentences {
      match student.attempt.mark(said) {
        :right => (score, right[at]) = (score + 1, right[at] + 1)
        :wrong => wrong.add(" {at + 1}")
        :waiting => unplaced.add(" {at + 1}")
      }
    }

    lists = "{wrong.trim_suffix(", wrong")}{unplaced.trim_suffix(", unplaced")}"
    expected.push("S{number}: {score}/{made.sentences.size}{lists}")
  }

  expected.push("")
  for at, said in made.sentences {
    expected.push("{at + 1}. {right[at]}/{started} {said.spanish()}")
  }

  expect report.lines() == expected
}
