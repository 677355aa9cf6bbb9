// What the teacher is working on, and what she can do to it.
import ./exercise { Exercise }
import ./hand { Change, Hand }
import ./scene { Thing }
import ./words { Color, Noun }

pub type Dialog = words

pub type Teacher {
  pub readonly exercise: Exercise,
  earlier: List<Frozen<Exercise>> = [],
  pub hand: Hand = Hand.new(),
  // What Space stamps.
  pub noun: Noun = :mesa,
  pub color: Color = :marron,
  pub dialog: Dialog? = none,
  pub notice: Text = "",
}

pub fn Teacher.new(exercise: Exercise) -> Teacher { Teacher { exercise } }

pub fn Teacher.step_noun(edit self, by: Int) {
  @noun = Noun.all[(Int(@noun) + by).floor_mod(Noun.all.size)]
}

pub fn Teacher.next_color(edit self) { @color = Color.all[(Int(@color) + 1) % Color.all.size] }

pub fn Teacher.apply(edit self, change: Change) {
  picture = match change {
    :place(spot) => @exercise.picture.adding(Thing {
      noun: @noun,
      color: @color,
      column: spot.column,
      level: spot.level,
    })
    :remove(thing) => @exercise.picture.removing(thing)
    :move(thing, to) => @exercise.picture.moving(thing, to)
  } catch refusal {
    @notice = refusal.message
    return
  }

  @earlier.push(Frozen.of(@exercise))
  @show(@exercise.with_picture(picture))
}

pub fn Teacher.undo(edit self) {
  previous = @earlier.pop() else {
    @notice = "There's nothing to undo."
    return
  }

  @show(previous)
}

fn Teacher.show(edit self, take exercise: Exercise) {
  @exercise = exercise
  @hand.let_go(@exercise.picture)
}
