// Lemmas for the claims in scene.stet.
part of scene

proof fn collides_only_with_itself(thing: Thing, things: [Thing]) {
  require things.has(thing), thing.end() <= columns, layout.nothing_overlaps(things)
  claim things.count(other => thing.collides(other)) == 1

  (first, last, level) = (thing.column, thing.end() - 1, thing.level)
  prove things.count(other => layout.takes_up(other, first, level)) <= 1
  prove things.count(other => layout.takes_up(other, last, level)) <= 1
}

proof fn keeps_its_support(picture: Scene, removed: Thing, kept: [Thing], thing: Thing) {
  require picture.things.has(removed), kept.has(thing)
  require kept == picture.things.filter(other => other != removed and not other.is_on(removed))
  claim thing.is_supported(kept) == not layout.is_under_legs(thing, removed)
}

proof fn removal_is_sensible(picture: Scene, removed: Thing) {
  require picture.things.has(removed)
  claim layout.is_sensible(layout.after_removing(picture.things, removed))

  things = picture.things
  after = layout.after_removing(things, removed)
  prove every other in things {
    if removed.collides(other) { other == removed }
  }

  prove every column in 0..8 {
    every level in -1..3 {
      after.count(thing => layout.takes_up(thing, column, level)) <= 1
    }
  } by {
    // What's in a spot now was there before, or was under the legs that have gone.
    from = if level == 0 and removed.level == 0 and removed.covers(column) { -1 } else { level }
    prove after.count(thing => layout.takes_up(thing, column, level))
      <= things.count(thing => layout.takes_up(thing, column, from))
  }

  prove every thing in things {
    if thing != removed
        and not layout.rides_on(thing, removed)
        and not layout.is_under_legs(thing, removed) {
      after.has(thing)
    }
  }
}

proof fn pile_is_base_and_riders(things: [Thing], base: Thing, pile: [Thing], named: Phrase) {
  require pile == things.filter(thing => thing == base or thing.is_on(base))
  claim how_many(named, pile)
    == things.count(thing => thing == base and describes(named, thing))
      + things.count(thing => thing.is_on(base) and describes(named, thing))
}
