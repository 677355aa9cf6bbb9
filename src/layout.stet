// What makes a picture sensible, and what each change does to it, for claims to refer to. It goes
// spot by spot, and calls none of scene's code, so that a slip there can't change both.
import ./hand { Change }
import ./item { Item }
import ./scene { Spot, Thing }

// Level 0 is the floor, and -1 is the floor under a piece of furniture.
pub spec fn takes_up(thing: Thing, column: Int, level: Int) -> Bool {
  level == thing.level
    and (column == thing.column or (column == thing.column + 1 and thing.noun.shape.width == 2))
}

pub spec fn is_sensible(things: [Thing]) -> Bool {
  nothing_sticks_out(things) and nothing_overlaps(things) and nothing_floats(things)
}

pub spec fn nothing_sticks_out(things: [Thing]) -> Bool {
  every thing in things { not takes_up(thing, 8, thing.level) }
}

pub spec fn nothing_overlaps(things: [Thing]) -> Bool {
  every column in 0..8 {
    every level in -1..3 { things.count(thing => takes_up(thing, column, level)) <= 1 }
  }
}

pub spec fn nothing_floats(things: [Thing]) -> Bool {
  every thing in things { can_stand(thing, things) }
}

pub spec fn can_stand(thing: Thing, things: [Thing]) -> Bool {
  if thing.level == 0 { return true }
  if thing.noun.shape.is_furniture { return false }
  if thing.level == -1 {
    any roof in things { roof.noun.shape.has_legs and takes_up(roof, thing.column, 0) }
  } else {
    any base in things {
      base.noun.shape.has_top and takes_up(base, thing.column, thing.level - 1)
    }
  }
}

// They have no column in common.
pub spec fn is_apart(thing: Thing, other: Thing) -> Bool {
  not takes_up(thing, other.column, thing.level) and not takes_up(other, thing.column, other.level)
}

// It's somewhere in the pile on top of `base`.
pub spec fn rides_on(thing: Thing, base: Thing) -> Bool {
  base.level >= 0 and thing.level > base.level and takes_up(base, thing.column, base.level)
}

pub spec fn is_under_legs(thing: Thing, roof: Thing) -> Bool {
  thing.level == -1 and roof.noun.shape.has_legs and takes_up(roof, thing.column, 0)
}

// A small thing on the floor, with nothing on it, ends up under legs that are put over it.
pub spec fn making_room(things: [Thing], roof: Thing) -> [Thing] {
  things.map(thing => {
    goes_under = thing.level == 0
      and not thing.noun.shape.is_furniture
      and is_under_legs(Thing { ..thing, level: -1 }, roof)
      and not things.any(other => rides_on(other, thing))
    if goes_under { Thing { ..thing, level: -1 } } else { thing }
  })
}

pub spec fn after_adding(things: [Thing], added: Thing) -> [Thing] {
  making_room(things, added) + [added]
}

// What was on it goes too, and what was under it is left on the open floor.
pub spec fn after_removing(things: [Thing], removed: Thing) -> [Thing] {
  things
    .filter(thing => thing != removed and not rides_on(thing, removed))
    .map(thing => if is_under_legs(thing, removed) { Thing { ..thing, level: 0 } } else { thing })
}

// Returns where a thing ends up if it's carried along, or none if that's outside the room.
pub spec fn carried(thing: Thing, moved: Thing, to: Spot) -> Thing? {
  column = to.column + (thing.column - moved.column)
  level = to.level + (thing.level - moved.level)
  if 0 <= column < 8 and -1 <= level <= 2 { Thing { ..thing, column, level } } else { none }
}

pub spec fn after_moving(things: [Thing], moved: Thing, to: Spot) -> [Thing] {
  after_adding(after_removing(things, moved), Thing { ..moved, column: to.column, level: to.level })
    + things
      .filter(thing => rides_on(thing, moved))
      .map(thing => carried(thing, moved, to) else thing)
}

pub spec fn can_move(things: [Thing], moved: Thing, to: Spot) -> Bool {
  is_sensible(after_moving(things, moved, to)) and every thing in things {
    not rides_on(thing, moved) or carried(thing, moved, to) is not none
  }
}

// The picture after a key asks for this change, which is the same picture if it can't be made.
pub spec fn after_change(things: [Thing], change: Change, to_place: Item?) -> [Thing] {
  match change {
    :place(spot) => {
      Item { noun, color } = to_place else return things
      after = after_adding(things, Thing { noun, color, column: spot.column, level: spot.level })
      if is_sensible(after) { after } else { things }
    }
    :remove(thing) => after_removing(things, thing)
    :move(thing, to) => if can_move(things, thing, to) {
      after_moving(things, thing, to)
    } else {
      things
    }
  }
}

// Whatever it asks to move or remove is there.
pub spec fn is_about(change: Change, things: [Thing]) -> Bool {
  match change {
    :place(_) => true
    :remove(thing) | :move(thing, _) => things.has(thing)
  }
}
