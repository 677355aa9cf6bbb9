// What a student is working on, and what they can do to it.
import ./attempt { Attempt }
import ./exercise { Exercise }
import ./hand { Change, Hand }
import ./item { Item }
import ./layout
import ./scene { Thing }

pub type Dialog = tray | help

pub type Student {
  pub readonly attempt: Attempt,
  pub hand: Hand = Hand.new(),
  // The position in the tray of what Space places.
  pub chosen: Size = 0,
  pub selected_sentence: Size = 0,
  pub dialog: Dialog? = none,
  pub notice: Text = "",
}
  claim every method { @attempt.sentences == old @attempt.sentences }

pub fn Student.new(exercise: Exercise) -> Student {
  claim result.attempt.sentences == exercise.sentences and result.attempt.picture.things.is_empty()

  Student { attempt: Attempt.new(exercise) }
}

pub fn Student.resume(take attempt: Attempt) -> Student { Student { attempt } }

// This is none while a thing is held where it can't go.
pub fn Student.as_drawn(self) -> Attempt? { @attempt.as_drawn(@hand) }

// Just these things are drawn, and none is held where it can't go.
pub spec fn Student.sees(self, things: [Thing]) -> Bool {
  standing = @attempt.picture.things
  carried = @hand.carried else return is_permutation(standing, things)
  layout.can_move(standing, carried, @hand.cursor)
    and is_permutation(layout.after_moving(standing, carried, @hand.cursor), things)
}

// Puts down what's being carried, if anything, where it's drawn. Returns false if it can't go
// there.
pub fn Student.put_down(edit self) -> Bool {
  claim if result {
    (old self).sees(@attempt.picture.things) and @hand.carried is none
  } else {
    identical(self, old self) and every things: List<Thing> { not @sees(things) }
  }

  @attempt = @as_drawn() else return false
  @hand.let_go(@attempt.picture)
  true
}

// This is none once everything is placed.
pub fn Student.chosen_item(self) -> Item? { @attempt.tray.get(@chosen) }

pub fn Student.step_item(edit self, by: Int) {
  if not @attempt.tray.is_empty() { @chosen = (@chosen + by).floor_mod(@attempt.tray.size) }
}

pub fn Student.apply(edit self, change: Change) {
  // What's placed is the item that the student chose. With none, Space does nothing.
  spec before = old @attempt.picture.things
  claim if layout.is_about(change, before) {
    @attempt.picture.things
      == layout.after_change(before, change, (old @attempt.tray).get(old @chosen))
  }

  if change is :place(_) and @chosen_item() is none {
    @notice = "Everything is placed. Press Enter on a thing to move it."
    return
  }

  match change {
    :place(spot) => @attempt.place(@chosen, spot)
    :remove(thing) => @attempt.take_back(thing)
    :move(thing, to) => @attempt.move(thing, to)
  } catch refusal {
    @notice = refusal.message
    return
  }

  if @chosen >= @attempt.tray.size { @chosen = 0 }
  @hand.let_go(@attempt.picture)
}
