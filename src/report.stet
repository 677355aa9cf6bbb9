// The grades of a class, and the report that the teacher gets.
import ./attempt { Mark }
import ./exercise { Exercise }
import ./meaning
import ./names
import ./sheet { BadSheet, Sheet }

// There's a mark for each of the exercise's sentences, in its order.
data Grade { name: Text, has_started: Bool, marks: List<Mark> }

fn Grade.score(self) -> Int { @marks.count(mark => mark is :right) }

fn Grade.of(sheet: Sheet, exercise: Exercise) -> Grade {
  // A score is how many of her sentences are true of the picture, whatever else the sheet says.
  claim if succeeds {
    result.score() == exercise.sentences.count(said => meaning.is_true(said, sheet.picture))
  }

  claim if succeeds {
    result.name == sheet.name and result.has_started == (sheet.picture.size > 0)
  }

  // No student needs an extra: her own picture gets full marks, on any sheet that she hands out.
  claim if names.is_valid(sheet.name)
      and sheet == Sheet { ..Sheet.blank(sheet.name, exercise), picture: exercise.picture.things } {
    succeeds and result.score() == exercise.sentences.size
  }

  // Each mark is the one that its sentence gets in practice.
  claim if succeeds {
    result.marks.size == exercise.sentences.size and every at, said in exercise.sentences {
      (result.marks[at] is :right) == meaning.is_true(said, sheet.picture)
        and (result.marks[at] is :right
          or (result.marks[at] is :wrong) == meaning.has_its_things(said, sheet.picture))
    }
  }

  attempt = sheet.open_for_marking(exercise)
  Grade {
    name: sheet.name,
    has_started: not attempt.picture.things.is_empty(),
    marks: attempt.sentences.map(said => attempt.mark(said)),
  }
}

fn Grade.line(self) -> Text {
  if not @has_started { return "{@name}: not started" }
  "{@name}: {@score()}/{@marks.size}{@listing("wrong", :wrong)}{@listing("unplaced", :waiting)}"
}

fn Grade.listing(self, title: Str, wanted: Mark) -> Text {
  var numbers = ""
  for at, mark in @marks {
    if mark == wanted { numbers.add(" {at + 1}") }
  }

  if numbers.is_empty() { "" } else { ", {title}{numbers}" }
}

// The sheet that counts for a student, and its position among those that were given.
data Counted { position: Size, grade: Grade }

pub type Report { exercise: Exercise, counted: Map<Text, Counted> = Map() }
  claim every method { @exercise == old @exercise }
  // No later sheet changes the grade of one that's started.
  claim every method {
    every key, earlier in old @counted {
      if earlier.grade.has_started { @counted.get(key) == earlier }
    }
  }

pub fn Report.new(exercise: Exercise) -> Report { Report { exercise } }

// Of the good sheets with one name, the first that's started counts, or the first of all if none
// is.
pub fn Report.add(edit self, sheet: Sheet, position: Size) {
  spec student = names.key(sheet.name)
  claim succeeds == sheet.can_be_marked(@exercise)

  // A student who hands in a good sheet with anything placed is never "not started".
  claim if succeeds and sheet.picture.size > 0 {
    @counted.get(student) is some(theirs) and theirs.grade.has_started
  }

  // A sheet can't change anyone else's grade, and one that's left out changes nothing.
  claim every other: Text {
    if other != student { @counted.get(other) == (old @counted).get(other) }
  }

  claim if fails
      or ((old @counted).get(student) is some(earlier)
        and (earlier.grade.has_started or sheet.picture.is_empty())) {
    identical(self, old self)
  } else {
    @counted.get(student) is some(added)
      and added.position == position
      and added.grade.has_started == (sheet.picture.size > 0)
      and added.grade.score()
        == @exercise.sentences.count(said => meaning.is_true(said, sheet.picture))
  }

  grade = Grade.of(sheet, @exercise)
  key = names.key(sheet.name)
  if @counted.get(key) is some(earlier) and (earlier.grade.has_started or not grade.has_started) {
    return
  }

  @counted[key] = Counted { position, grade }
}

// Returns the position of the sheet that counts for this student.
pub fn Report.position_for(self, name: Str) -> Size? { @counted.get(names.key(name))?.position }

// There are none if nobody was graded.
pub fn Report.lines(self) -> List<Text> {
  if @counted.is_empty() { return [] }
  grades = @counted.values().sorted_by(counted => counted.position).map(counted => counted.grade)
  var lines = grades.map(grade => grade.line()) + [""]
  started = grades.filter(grade => grade.has_started)
  for at, said in @exercise.sentences {
    right = started.count(grade => grade.marks[at] is :right)
    lines.push("{at + 1}. {right}/{started.size} {said.spanish()}")
  }

  lines
}
