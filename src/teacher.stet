// What the teacher is working on, and what she can do to it.
import ./describe { ColorWords }
import ./exercise { Exercise, max_extras }
import ./hand { Change, Hand }
import ./item { Item }
import ./layout
import ./meaning
import ./questions { Question }
import ./scene { Thing }
import ./sentence { Relation, Sentence }
import ./student { Student }
import ./words { Color, Noun }

pub type Dialog = words | help

// Which sentences are listed.
pub type Filter = all | only(Relation) | between | picked

pub type Teacher {
  pub readonly exercise: Exercise,
  earlier: List<Frozen<Exercise>> = [],
  color_words: ColorWords = :as_needed,
  pub readonly filter: Filter = :all,
  // The sentences that pass the filter. A full room has thousands, so they aren't worked out for
  // each frame.
  pub readonly listed: List<Sentence> = [],
  pub selected: Size = 0,
  pub hand: Hand = Hand.new(),
  // What Space stamps.
  pub noun: Noun = :mesa,
  pub color: Color = :marron,
  // She's trying the exercise as a student would see it.
  pub trial: Student? = none,
  pub dialog: Dialog? = none,
  pub question: Question? = none,
  pub notice: Text = "",
}
  // The list never lags behind the picture, the filter or her picks.
  claim @listed == listing(@exercise, @color_words, @filter)
  claim every said in @listed { said.has_one_reading() }
  claim every said in @listed { meaning.is_true(said, @exercise.picture.things) }
  claim every said in @listed {
    meaning.is_unambiguous(said, meaning.with_extras(@exercise.picture.things, @exercise.extras))
  }
  // Nothing else that she does changes her exercise.
  claim every method except [apply, toggle_extra, toggle_selected, undo, record, switch_to] {
    @exercise == old @exercise and @earlier == old @earlier
  }

pub fn Teacher.new(exercise: Exercise) -> Teacher {
  Teacher { exercise, listed: listing(exercise, :as_needed, :all) }
}

pub fn Teacher.step_noun(edit self, by: Int) {
  @noun = Noun.all[(Int(@noun) + by).floor_mod(Noun.all.size)]
}

pub fn Teacher.next_color(edit self) { @color = Color.all[(Int(@color) + 1) % Color.all.size] }

pub fn Teacher.apply(edit self, change: Change) {
  spec before = old @exercise
  claim if layout.is_about(change, before.picture.things) {
    @exercise.picture.things == layout.after_change(before.picture.things, change, Item {
      noun: old @noun,
      color: old @color,
    })
  }

  // Every picked sentence that still fits is kept, in the same order, and she can undo the change.
  claim @exercise.sentences
    == before.sentences.filter(said => meaning.is_true(said, @exercise.picture.things))
  claim @is_one_step_after(old self)
  claim @exercise.extras == before.extras

  // If any is unpicked, she's told.
  claim if @exercise.sentences.size < before.sentences.size { @notice.starts_with("Unpicked ") }

  picture = match change {
    :place(spot) => @exercise.picture.adding(Thing {
      noun: @noun,
      color: @color,
      column: spot.column,
      level: spot.level,
    })
    :remove(thing) => @exercise.picture.removing(thing)
    :move(thing, to) => @exercise.picture.moving(thing, to)
  } catch refusal {
    @notice = refusal.message
    return
  }

  changed = @exercise.with_picture(picture)
  @record(changed, @unpicked_by(changed, "the picture no longer fits"))
}

// Either nothing has changed, or the exercise that she had is the next one that undo goes back to.
spec fn Teacher.is_one_step_after(self, before: Teacher) -> Bool {
  (@exercise == before.exercise and @earlier == before.earlier)
    or @earlier == before.earlier + [Frozen.of(before.exercise)]
}

// Makes what Space would stamp an extra, or takes it out if it is one.
pub fn Teacher.toggle_extra(edit self) {
  spec before = old @exercise
  spec chosen = Item { noun: old @noun, color: old @color }
  claim if before.extras.size == 3 and not before.extras.has(chosen) {
    @exercise == before and @earlier == old @earlier and not @notice.is_empty()
  } else {
    @exercise.has_toggled_extra(before, chosen) and @earlier == old @earlier + [Frozen.of(before)]
  }

  // If any sentence is unpicked, she's told.
  claim if @exercise.sentences.size < before.sentences.size { @notice.starts_with("Unpicked ") }

  changed = @exercise.toggling_extra(Item { noun: @noun, color: @color }) else {
    @notice = "There can be at most {max_extras} extras. To take one out, choose it and press e."
    return
  }

  @record(changed, @unpicked_by(changed, "the extra makes ambiguous"))
}

pub fn Teacher.toggle_selected(edit self) {
  claim @exercise.picture == old @exercise.picture and @exercise.extras == old @exercise.extras
  claim if (old @listed).get(old @selected) is some(said) {
    @exercise.has_toggled(old @exercise, said)
  } else {
    @exercise == old @exercise
  }

  claim @is_one_step_after(old self)

  said = @listed.get(@selected) else return
  loss: Text? = match @exercise.pick_state(said) {
    :in_other_words(picks) =>
      "Replaced {picks.with_noun("pick", "picks")} that said this in other words."
    :picked | :unpicked => none
  }

  var changed = @exercise

  // allow(slow-guard): It checks one sentence for each key press.
  changed.toggle(said)
  @record(changed, loss)
}

pub fn Teacher.set_filter(edit self, filter: Filter) {
  if filter == @filter { return }
  @filter = filter
  @selected = 0
  @listed = listing(@exercise, @color_words, @filter)
}

pub fn Teacher.toggle_color_words(edit self) {
  @color_words = if @color_words is :always { :as_needed } else { :always }
  @listed = listing(@exercise, @color_words, @filter)
}

pub fn Teacher.start_trial(edit self) {
  if @exercise.sentences.is_empty() {
    @notice = "Pick some sentences first: press Tab, and then Space."
  } else {
    @trial = Student.new(@exercise)
  }
}

pub fn Teacher.undo(edit self) {
  claim if (old @earlier).is_empty() {
    @exercise == old @exercise
  } else {
    old @earlier == @earlier + [Frozen.of(@exercise)]
  }

  previous = @earlier.pop() else {
    @notice = "There's nothing to undo."
    return
  }

  @switch_to(previous)
}

// Makes a change to her exercise, as one step for undo. `loss` tells her of any picks that it
// costs.
fn Teacher.record(edit self, take changed: Exercise, loss: Text?) {
  claim @exercise == changed and @earlier == old @earlier + [Frozen.of(old @exercise)]
  claim if loss is some(told) { @notice.starts_with(told) }

  if loss is some(told) { @notice = "{told} Press u to undo." }
  @earlier.push(Frozen.of(@exercise))
  @switch_to(changed)
}

// Says how many of her picks the changed exercise lacks, if any, and why.
fn Teacher.unpicked_by(self, changed: Exercise, reason: Str) -> Text? {
  dropped = @exercise.sentences.size - changed.sentences.size
  if dropped <= 0 { return none }
  "Unpicked {dropped.with_noun("sentence", "sentences")} that {reason}."
}

// Makes this her exercise, and brings the list and her hand up to date with it.
fn Teacher.switch_to(edit self, take exercise: Exercise) {
  claim @exercise == exercise and @earlier == old @earlier and @notice == old @notice

  // Working out a full room's sentences is slow, and a pick changes just the list of picks.
  if @filter is :picked
      or exercise.picture != @exercise.picture
      or exercise.extras != @exercise.extras {
    @listed = listing(exercise, @color_words, @filter)
  }

  @exercise = exercise
  @hand.let_go(@exercise.picture)
}

fn listing(exercise: Exercise, color_words: ColorWords, filter: Filter) -> List<Sentence> {
  claim if filter is :all {
    result == describe.sentences(exercise.picture, color_words, exercise.extras)
  }

  claim if filter is :picked { result == exercise.sentences }

  if filter is :picked { return exercise.sentences }
  describe.sentences(exercise.picture, color_words, exercise.extras)
    .filter(said => match said.place {
      :at(relation, _) => filter is :all or filter == :only(relation)
      :between(_, _) => filter is :all | :between
    })
}
