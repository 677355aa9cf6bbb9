// The cursor in the picture, and the thing that it's carrying. A carried thing stays where it was
// in the scene until it's put down.
import ./scene { Column, Level, Scene, Spot, Thing }

// What a key asks to do to the picture.
pub type Change = place(Spot) | remove(Thing) | move(Thing, Spot)

pub type Hand {
  pub readonly cursor: Spot = Spot { column: 3, level: scene.floor },
  pub readonly carried: Thing? = none,
}

pub fn Hand.new() -> Hand { Hand {} }

// Returns the picture as it's drawn, with what's being carried put down at the cursor. That's none
// if it can't go there.
pub fn Hand.as_drawn(self, picture: Scene) -> Scene? {
  thing = @carried else return picture
  picture.moving(thing, @cursor) catch _ { return none }
}

// Returns the picture without what's being carried.
pub fn Hand.left_behind(self, picture: Scene) -> Scene {
  if @carried is some(thing) { picture.removing(thing) } else { picture }
}

// The cursor stops at the edges, and keeps to the levels where something is or could go.
pub fn Hand.step(edit self, right: Int, up: Int, picture: Scene) {
  column: Column = (@cursor.column + right).clamp(0, scene.columns - 1)
  (lowest, highest) = if @carried is some(thing) and thing.noun.shape.is_furniture {
    (scene.floor, scene.floor)
  } else {
    levels(@left_behind(picture), column)
  }

  @cursor = Spot { column, level: (@cursor.level + up).clamp(lowest, highest) }
}

fn levels(picture: Scene, column: Column) -> (Level, Level) {
  pile = picture.things.filter(thing => thing.covers(column))
  top = pile.max_by(thing => thing.level) else return (scene.floor, scene.floor)
  (
    if pile.any(thing => thing.noun.shape.has_legs) { scene.under_furniture } else { scene.floor },
    if top.noun.shape.has_top and top.level < scene.top_level { top.level + 1 } else { top.level },
  )
}

pub fn Hand.pick_up(edit self, thing: Thing) {
  @carried = thing
  @cursor = thing.spot()
}

// Call this whenever the picture changes, since what was carried or pointed at may be gone.
pub fn Hand.let_go(edit self, picture: Scene) {
  @carried = none
  @step(0, 0, picture)
}
