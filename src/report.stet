// The grades of a class, which sheets are left out, and the report that the teacher gets.
import ./attempt { Mark }
import ./exercise { Exercise }
import ./meaning
import ./names
import ./sheet { BadSheet, Sheet }

// There's a mark for each of the exercise's sentences, in its order.
data Grade { name: Text, has_started: Bool, marks: List<Mark> }

fn Grade.score(self) -> Int { @marks.count(mark => mark is :right) }

fn Grade.of(sheet: Sheet, exercise: Exercise) -> Grade {
  // A score is how many of her sentences are true of the picture, whatever else the sheet says.
  claim if succeeds {
    result.score() == exercise.sentences.count(said => meaning.is_true(said, sheet.picture))
  }

  claim if succeeds {
    result.name == sheet.name and result.has_started == (sheet.picture.size > 0)
  }

  // No student needs an extra: her own picture gets full marks, on any sheet that she hands out.
  claim if names.is_valid(sheet.name)
      and sheet == Sheet { ..Sheet.blank(sheet.name, exercise), picture: exercise.picture.things } {
    succeeds and result.score() == exercise.sentences.size
  }

  // Each mark is the one that its sentence gets in practice.
  claim if succeeds {
    result.marks.size == exercise.sentences.size and every at, said in exercise.sentences {
      (result.marks[at] is :right) == meaning.is_true(said, sheet.picture)
        and (result.marks[at] is :right
          or (result.marks[at] is :wrong) == meaning.has_its_things(said, sheet.picture))
    }
  }

  attempt = sheet.open_for_marking(exercise)
  Grade {
    name: sheet.name,
    has_started: not attempt.picture.things.is_empty(),
    marks: attempt.sentences.map(said => attempt.mark(said)),
  }
}

fn Grade.line(self) -> Text {
  if not @has_started { return "{@name}: not started" }
  "{@name}: {@score()}/{@marks.size}{@listing("wrong", :wrong)}{@listing("unplaced", :waiting)}"
}

fn Grade.listing(self, title: Str, wanted: Mark) -> Text {
  var numbers = ""
  for at, mark in @marks {
    if mark == wanted { numbers.add(" {at + 1}") }
  }

  if numbers.is_empty() { "" } else { ", {title}{numbers}" }
}

// A good sheet, and its position among the files that were given.
data Graded { position: Size, grade: Grade }

// One student's good sheets. All but one are left out.
data HandedIn { counted: Graded, others: List<Graded> = [] }

// A file that isn't graded, and the line that says why.
data LeftOut { position: Size, complaint: LogLine }

pub type Report {
  exercise: Exercise,
  // These are by the key of each name.
  students: Map<Text, HandedIn> = Map(),
  bad_files: List<LeftOut> = [],
}
  claim every method { @exercise == old @exercise }
  claim every method except [add] { identical(@students, old @students) }
  // No later sheet changes the grade of one that's started.
  claim every method {
    every student, earlier in old @students {
      if earlier.counted.grade.has_started { @counted_for(student) == earlier.counted }
    }
  }

spec fn Report.counted_for(self, student: Text) -> Graded? { @students.get(student)?.counted }

pub fn Report.new(exercise: Exercise) -> Report { Report { exercise } }

// Of the good sheets with one name, the first that's started counts, or the first of all if none
// is.
pub fn Report.add(edit self, sheet: Sheet, position: Size) {
  spec student = names.key(sheet.name)
  claim succeeds == sheet.can_be_marked(@exercise)

  // A student who hands in a good sheet with anything placed is never "not started". The last claim
  // implies this, but it restates the rule. This one names the harm, and stands if that rule
  // changes.
  claim if succeeds and sheet.picture.size > 0 {
    @counted_for(student) is some(theirs) and theirs.grade.has_started
  }

  // A sheet can't change anyone else's grade, and one that's left out changes no grade.
  claim every other: Text {
    if other != student { @students.get(other) == (old @students).get(other) }
  }

  claim if fails {
    identical(self, old self)
  } else if (old self).counted_for(student) is some(earlier)
      and (earlier.grade.has_started or sheet.picture.is_empty()) {
    @counted_for(student) == earlier
  } else {
    @counted_for(student) is some(added)
      and added.position == position
      and added.grade.has_started == (sheet.picture.size > 0)
      and added.grade.score()
        == @exercise.sentences.count(said => meaning.is_true(said, sheet.picture))
  }

  graded = Graded { position, grade: Grade.of(sheet, @exercise) }
  key = names.key(sheet.name)
  edit theirs = @students.get(key) else {
    @students[key] = HandedIn { counted: graded }
    return
  }

  if graded.grade.has_started and not theirs.counted.grade.has_started {
    theirs.others.push(replace(edit theirs.counted, graded))
  } else {
    theirs.others.push(graded)
  }
}

// Notes a file that can't be read, or that `add` refused.
pub fn Report.leave_out(edit self, position: Size, complaint: LogLine) {
  @bad_files.push(LeftOut { position, complaint })
}

// Returns a line for each of the files that isn't graded, in their order.
pub fn Report.left_out(self, files: [Path]) -> List<LogLine> {
  var all = copy @bad_files
  for _, theirs in @students {
    counted = files[theirs.counted.position].display()
    for other in theirs.others {
      why: LogLine = "the sheet that counts for {other.grade.name} is {counted}"
      all.push(LeftOut {
        position: other.position,
        complaint: "escena: left out {files[other.position].display()}: {why}",
      })
    }
  }

  all.sorted_by(file => file.position).map(file => file.complaint)
}

// There are none if nobody was graded.
pub fn Report.lines(self) -> List<Text> {
  if @students.is_empty() { return [] }
  counted = @students.map((_, theirs) => theirs.counted).sorted_by(graded => graded.position)
  grades = counted.map(graded => graded.grade)
  var lines = grades.map(grade => grade.line()) + [""]
  started = grades.filter(grade => grade.has_started)
  for at, said in @exercise.sentences {
    right = started.count(grade => grade.marks[at] is :right)
    lines.push("{at + 1}. {right}/{started.size} {said.spanish()}")
  }

  lines
}
