// What makes a picture sensible, for claims to refer to. It goes spot by spot, and calls none of
// the code that checks a picture, so that a slip there can't change both.
import ./scene { Thing }

// Level 0 is the floor, and -1 is the floor under a piece of furniture.
pub spec fn takes_up(thing: Thing, column: Int, level: Int) -> Bool {
  level == thing.level
    and (column == thing.column or (column == thing.column + 1 and thing.noun.shape.width == 2))
}

pub spec fn is_sensible(things: [Thing]) -> Bool {
  nothing_sticks_out(things) and nothing_overlaps(things) and nothing_floats(things)
}

pub spec fn nothing_sticks_out(things: [Thing]) -> Bool {
  every thing in things { not takes_up(thing, 8, thing.level) }
}

pub spec fn nothing_overlaps(things: [Thing]) -> Bool {
  every column in 0..8 {
    every level in -1..3 { things.count(thing => takes_up(thing, column, level)) <= 1 }
  }
}

pub spec fn nothing_floats(things: [Thing]) -> Bool {
  every thing in things { can_stand(thing, things) }
}

pub spec fn can_stand(thing: Thing, things: [Thing]) -> Bool {
  if thing.level == 0 { return true }
  if thing.noun.shape.is_furniture { return false }
  if thing.level == -1 {
    any roof in things { roof.noun.shape.has_legs and takes_up(roof, thing.column, 0) }
  } else {
    any base in things {
      base.noun.shape.has_top and takes_up(base, thing.column, thing.level - 1)
    }
  }
}
