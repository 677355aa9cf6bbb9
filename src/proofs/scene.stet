// Lemmas for the claims in scene.stet.
part of scene

proof fn collides_only_with_itself(thing: Thing, things: [Thing]) {
  require things.has(thing), thing.end() <= columns, layout.nothing_overlaps(things)
  claim things.count(other => thing.collides(other)) == 1

  (first, last, level) = (thing.column, thing.end() - 1, thing.level)
  prove things.count(other => layout.takes_up(other, first, level)) <= 1
  prove things.count(other => layout.takes_up(other, last, level)) <= 1
  prove things.count(
    other => layout.takes_up(other, first, level) and layout.takes_up(other, last, level)
  ) >= 1
  prove things.count(other => thing.collides(other)) + things.count(
    other => layout.takes_up(other, first, level) and layout.takes_up(other, last, level)
  )
    == things.count(other => layout.takes_up(other, first, level))
      + things.count(other => layout.takes_up(other, last, level))
}

proof fn one_to_a_spot(picture: Scene, thing: Thing, other: Thing) {
  require picture.things.has(thing), picture.things.has(other), thing.collides(other)
  claim thing == other

  prove thing.collides(thing)
}

proof fn keeps_its_support(picture: Scene, removed: Thing, kept: [Thing], thing: Thing) {
  require picture.things.has(removed), kept.has(thing)
  require kept == picture.things.filter(other => other != removed and not other.is_on(removed))
  claim thing.is_supported(kept) == not layout.is_under_legs(thing, removed)

  prove picture.things.has(thing)
  prove every other in picture.things {
    if removed.collides(other) { other == removed }
  } by {
    one_to_a_spot(picture, removed, other)
  }

  prove every other in picture.things {
    if other != removed and not other.is_on(removed) { kept.has(other) }
  }
}

proof fn removal_is_sensible(picture: Scene, removed: Thing) {
  require picture.things.has(removed)
  claim layout.is_sensible(layout.after_removing(picture.things, removed))

  things = picture.things
  after = layout.after_removing(things, removed)
  prove every other in things {
    if removed.collides(other) { other == removed }
  } by {
    one_to_a_spot(picture, removed, other)
  }

  prove layout.nothing_sticks_out(after)
  prove every column in 0..8 {
    every level in -1..3 {
      after.count(thing => layout.takes_up(thing, column, level)) <= 1
    }
  } by {
    // What's in a spot now was there before, or was under the legs that have gone.
    from = if level == 0 and removed.level == 0 and removed.covers(column) { -1 } else { level }
    prove after.count(thing => layout.takes_up(thing, column, level))
      <= things.count(thing => layout.takes_up(thing, column, from))
  }

  prove every thing in things {
    if thing != removed
        and not layout.rides_on(thing, removed)
        and not layout.is_under_legs(thing, removed) {
      after.has(thing)
    }
  }

  prove layout.nothing_floats(after)
}
