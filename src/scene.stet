// A room seen from the side, and the things in it.
part proofs/scene

import ./layout
import ./meaning { describes, how_many }
import ./phrase { Phrase }
import ./words { Color, Noun }

pub const columns = 8

// What's under a table stands on the floor too, but has a level of its own, so that it doesn't
// share a spot with the table. Each thing in a pile is one level above the last.
pub const under_furniture = -1
pub const floor = 0
pub const top_level = 2

pub type Column = Int where 0 <= it < columns
pub type Level = Int where under_furniture <= it <= top_level
pub data Spot { column: Column, level: Level }

// `column` is the leftmost one that it takes up.
pub data Thing { noun: Noun, color: Color, column: Column, level: Level }

pub fn Thing.spot(self) -> Spot { Spot { column: @column, level: @level } }

// The first column to its right.
pub fn Thing.end(self) -> Int { @column + @noun.shape.width }

pub fn Thing.covers(self, column: Int) -> Bool { @column <= column < @end() }

pub fn Thing.shares_column(self, other: Thing) -> Bool {
  @column < other.end() and other.column < @end()
}

// This is true of a whole pile, so a cat on a box on a table is on the table too.
pub fn Thing.is_on(self, other: Thing) -> Bool {
  @shares_column(other) and floor <= other.level < @level
}

// Returns how many pixels above the floor a thing at this spot stands.
pub fn Spot.elevation(self, things: [Thing]) -> Int {
  things.sum(base => if base.covers(@column) and floor <= base.level < @level {
    base.noun.height
  } else {
    0
  })
}

// What's under furniture is on the floor too.
pub fn Thing.shares_level(self, other: Thing) -> Bool {
  max(@level, floor) == max(other.level, floor)
}

pub fn Thing.shares_height(self, other: Thing, things: [Thing]) -> Bool {
  (mine, theirs) = (@spot().elevation(things), other.spot().elevation(things))
  mine < theirs + other.noun.height and theirs < mine + @noun.height
}

fn Thing.collides(self, other: Thing) -> Bool { @level == other.level and @shares_column(other) }

fn Thing.is_supported(self, things: [Thing]) -> Bool {
  if @level == floor { return true }
  if @level == under_furniture {
    return things.any(roof => roof.noun.shape.has_legs and @shares_column(roof))
  }

  things.any(base => base.noun.shape.has_top and base.level == @level - 1 and @shares_column(base))
}

pub table Refusal  | message: Str {
  sticks_out       | "That would stick out of the picture."
  furniture_lifted | "Furniture has to stand on the floor."
  taken            | "Something is in the way."
  unsupported      | "There's nothing to hold that up."
  too_high         | "That pile would be too high."
}

pub type Scene { pub readonly things: List<Thing> = [] }
  // Everything is inside the picture, and furniture is on the floor.
  claim every thing in @things { thing.end() <= columns }
  claim every thing in @things { not thing.noun.shape.is_furniture or thing.level == floor }
  // No two things are in one place.
  claim every thing in @things { @things.count(other => thing.collides(other)) == 1 }
  // Nothing floats.
  claim every thing in @things { thing.is_supported(@things) }
  // The same rules again, in terms that share no code with the checks below.
  claim layout.is_sensible(@things)

pub fn Scene.empty() -> Scene { Scene {} }

pub fn Scene.of(take things: List<Thing>) -> Scene {
  claim succeeds == layout.is_sensible(things)
  claim if succeeds { result.things == things }

  if things.any(thing => thing.end() > columns) { fail Refusal.sticks_out }
  if things.any(thing => thing.noun.shape.is_furniture and thing.level != floor) {
    fail Refusal.furniture_lifted
  }

  prove every thing in things {
    if layout.nothing_overlaps(things) { things.count(other => thing.collides(other)) == 1 }
  } by {
    collides_only_with_itself(thing, things)
  }

  if things.any(thing => things.count(other => thing.collides(other)) != 1) { fail Refusal.taken }
  if things.any(thing => not thing.is_supported(things)) { fail Refusal.unsupported }
  Scene { things }
}

pub fn Scene.thing_at(self, spot: Spot) -> Thing? {
  claim every thing: Thing {
    (result == thing) == (@things.has(thing) and layout.takes_up(thing, spot.column, spot.level))
  }

  @things.first_where(thing => thing.level == spot.level and thing.covers(spot.column))
}

// Returns the scene with one more thing.
pub fn Scene.adding(self, added: Thing) -> Scene {
  claim succeeds == layout.is_sensible(layout.after_adding(@things, added))
  claim if succeeds { result.things == layout.after_adding(@things, added) }

  // It lands where it was put, and all that happens to the others is that it may stand over them.
  claim if succeeds {
    result.things.has(added) and every thing in @things {
      result.things.has(thing)
        or (thing.level == 0
          and result.things.has(Thing { ..thing, level: -1 })
          and layout.takes_up(added, thing.column, 0))
    }
  }

  claim if succeeds {
    every named: Phrase {
      how_many(named, result.things) == how_many(named, @things) + how_many(named, [added])
    }
  }

  @adding_pile(added, [])
}

// Returns this thing and everything that's on it.
pub fn Scene.pile(self, base: Thing) -> List<Thing> {
  claim if @things.has(base) {
    result == @things.filter(thing => thing == base or layout.rides_on(thing, base))
  }

  @things.filter(thing => thing == base or thing.is_on(base))
}

// Returns the scene without this thing, or anything that's on it.
pub fn Scene.removing(self, removed: Thing) -> Scene {
  claim if @things.has(removed) { result.things == layout.after_removing(@things, removed) }

  // Nothing in another column is disturbed.
  claim every thing in @things {
    if @things.has(removed) and layout.is_apart(thing, removed) { result.things.has(thing) }
  }

  claim every named: Phrase {
    how_many(named, result.things) + how_many(named, @pile(removed)) == how_many(named, @things)
  }

  kept = @things.filter(thing => thing != removed and not thing.is_on(removed))
  prove every thing in kept {
    if @things.has(removed) {
      thing.is_supported(kept) == not layout.is_under_legs(thing, removed)
    }
  } by {
    keeps_its_support(self, removed, kept, thing)
  }

  Scene.of(kept.map(thing => if thing.is_supported(kept) {
    thing
  } else {
    thing.at_level(floor)
  })) catch _ {
    // This can't happen for a thing that's in the picture.
    prove not @things.has(removed) by {
      if @things.has(removed) { removal_is_sensible(self, removed) }
    }

    panic("only what was under it can have lost its support")
  }
}

// Returns the scene with this thing at another spot. Whatever is on it goes along.
pub fn Scene.moving(self, moved: Thing, to: Spot) -> Scene {
  require @things.has(moved)
  claim succeeds == layout.can_move(@things, moved, to)
  claim if succeeds { result.things == layout.after_moving(@things, moved, to) }

  // It lands where it was put, and nothing is disturbed outside the columns that it left and
  // entered.
  spec landed = Thing { ..moved, column: to.column, level: to.level }
  claim if succeeds {
    result.things.has(landed) and every thing in @things {
      if layout.is_apart(thing, moved) and layout.is_apart(thing, landed) {
        result.things.has(thing)
      }
    }
  }

  claim if succeeds {
    every named: Phrase { how_many(named, result.things) == how_many(named, @things) }
  }

  (right, up) = (to.column - moved.column, to.level - moved.level)
  riders = @things.filter(thing => thing.is_on(moved))
  if riders.any(thing => thing.end() + right > columns) { fail Refusal.sticks_out }
  if riders.any(thing => thing.level + up > top_level) { fail Refusal.too_high }
  load =
    riders.map(thing => Thing { ..thing, column: thing.column + right, level: thing.level + up })

  // The load is what the layout says is carried. Without these steps the proof is slow.
  prove riders == @things.filter(thing => layout.rides_on(thing, moved))
  prove every thing in riders { layout.carried(thing, moved, to) is not none }
  prove layout.after_moving(@things, moved, to)
    == layout.after_adding(layout.after_removing(@things, moved), landed) + load

  prove @things.count(thing => thing == moved) == 1
  prove every named: Phrase {
    how_many(named, load) == @things.count(thing => thing.is_on(moved) and describes(named, thing))
  }

  prove every named: Phrase {
    how_many(named, [moved]) == @things.count(thing => thing == moved and describes(named, thing))
  }

  prove every named: Phrase {
    how_many(named, @pile(moved)) == how_many(named, [moved]) + how_many(named, load)
  } by {
    // A lemma of its own keeps this step quick.
    pile_is_base_and_riders(@things, moved, @pile(moved), named)
  }

  @removing(moved).adding_pile(Thing { ..moved, column: to.column, level: to.level }, load)
}

// Furniture with legs can be put over a small thing on the floor, but not through a pile.
fn Scene.adding_pile(self, base: Thing, load: [Thing]) -> Scene {
  claim succeeds == layout.is_sensible(layout.after_adding(@things, base) + load)
  claim if succeeds { result.things == layout.after_adding(@things, base) + load }
  claim if succeeds {
    every named: Phrase {
      how_many(named, result.things)
        == how_many(named, @things) + how_many(named, [base]) + how_many(named, load)
    }
  }

  var things = @things.map(thing => {
    ducks = base.noun.shape.has_legs
      and base.collides(thing)
      and not thing.noun.shape.is_furniture
      and not @things.any(other => other.is_on(thing))
    if ducks { thing.at_level(under_furniture) } else { thing }
  })

  things.push(base)
  things.extend(load)
  Scene.of(things)
}

fn Thing.at_level(self, level: Level) -> Thing { Thing { ..self, level } }
