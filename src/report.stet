// The grades of a class, and the report that the teacher gets.
import ./attempt { Mark }
import ./exercise { Exercise }
import ./meaning
import ./names
import ./sheet { BadSheet, Sheet }

// There's a mark for each of the exercise's sentences, in its order.
data Grade { name: Text, has_started: Bool, marks: List<Mark> }

fn Grade.score(self) -> Int { @marks.count(mark => mark is :right) }

fn Grade.of(sheet: Sheet, exercise: Exercise) -> Grade {
  // A score is how many of her sentences are true of the picture, whatever else the sheet says.
  claim if succeeds {
    result.score() == exercise.sentences.count(said => meaning.is_true(said, sheet.picture))
  }

  claim if succeeds {
    result.name == sheet.name and result.has_started == (sheet.picture.size > 0)
  }

  // No student needs an extra: her own picture gets full marks, on any sheet that she hands out.
  claim if names.is_valid(sheet.name)
      and sheet == Sheet { ..Sheet.blank(sheet.name, exercise), picture: exercise.picture.things } {
    succeeds and result.score() == exercise.sentences.size
  }

  // Each mark is the one that its sentence gets in practice.
  claim if succeeds {
    result.marks.size == exercise.sentences.size and every at, said in exercise.sentences {
      (result.marks[at] is :right) == meaning.is_true(said, sheet.picture)
        and (result.marks[at] is :right
          or (result.marks[at] is :wrong) == meaning.has_its_things(said, sheet.picture))
    }
  }

  attempt = sheet.attempt_at(exercise)
  Grade {
    name: sheet.name,
    has_started: not attempt.picture.things.is_empty(),
    marks: attempt.sentences.map(said => attempt.mark(said)),
  }
}

fn Grade.line(self) -> Text {
  if not @has_started { return "{@name}: not started" }
  "{@name}: {@score()}/{@marks.size}{@listing("wrong", :wrong)}{@listing("unplaced", :waiting)}"
}

fn Grade.listing(self, title: Str, wanted: Mark) -> Text {
  var numbers = ""
  for at, mark in @marks {
    if mark == wanted { numbers.add(" {at + 1}") }
  }

  if numbers.is_empty() { "" } else { ", {title}{numbers}" }
}

pub type Report { exercise: Exercise, grades: Map<Text, Grade> = Map() }
  claim every method { @exercise == old @exercise }

pub fn Report.new(exercise: Exercise) -> Report { Report { exercise } }

pub fn Report.add(edit self, sheet: Sheet) {
  // A student who hands in a good sheet with anything placed is never "not started".
  claim if sheet.can_be_marked(@exercise) and sheet.picture.size > 0 {
    @grades.get(names.key(sheet.name)) is some(theirs) and theirs.has_started
  }

  // A sheet can't change anyone else's grade, and one that's left out changes nothing.
  claim every key, grade in old @grades { @grades.get(key) == grade }
  claim if fails { identical(self, old self) }
  claim if succeeds {
    @grades.get(names.key(sheet.name)) is some(added)
      and added.score() == @exercise.sentences.count(said => meaning.is_true(said, sheet.picture))
  }

  grade = Grade.of(sheet, @exercise)
  key = names.key(sheet.name)
  if @grades.has(key) {
    fail BadSheet { reason: "a sheet for {sheet.name} is already graded" }
  }

  @grades[key] = grade
}

// There are none if nobody was graded.
pub fn Report.lines(self) -> List<Text> {
  if @grades.is_empty() { return [] }
  var lines = @grades.map((_, grade) => grade.line()) + [""]
  started = @grades.values().filter(grade => grade.has_started)
  for at, said in @exercise.sentences {
    right = started.count(grade => grade.marks[at] is :right)
    lines.push("{at + 1}. {right}/{started.size} {said.spanish()}")
  }

  lines
}
