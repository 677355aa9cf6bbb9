// Lemmas for the claims in scene.stet.
part of scene

proof fn collides_only_with_itself(thing: Thing, things: [Thing]) {
  require things.has(thing), thing.end() <= columns, layout.nothing_overlaps(things)
  claim things.count(other => thing.collides(other)) == 1

  (first, last, level) = (thing.column, thing.end() - 1, thing.level)
  prove things.count(other => layout.takes_up(other, first, level)) <= 1
  prove things.count(other => layout.takes_up(other, last, level)) <= 1
  prove things.count(
    other => layout.takes_up(other, first, level) and layout.takes_up(other, last, level)
  ) >= 1
  prove things.count(other => thing.collides(other)) + things.count(
    other => layout.takes_up(other, first, level) and layout.takes_up(other, last, level)
  )
    == things.count(other => layout.takes_up(other, first, level))
      + things.count(other => layout.takes_up(other, last, level))
}

proof fn one_to_a_spot(picture: Scene, thing: Thing, other: Thing) {
  require picture.things.has(thing), picture.things.has(other), thing.collides(other)
  claim thing == other

  prove thing.collides(thing)
}

proof fn keeps_its_support(picture: Scene, removed: Thing, kept: [Thing], thing: Thing) {
  require picture.things.has(removed), kept.has(thing)
  require kept == picture.things.filter(other => other != removed and not other.is_on(removed))
  claim thing.is_supported(kept) == not layout.is_under_legs(thing, removed)

  prove picture.things.has(thing)
  prove every other in picture.things {
    if removed.collides(other) { other == removed }
  } by {
    one_to_a_spot(picture, removed, other)
  }

  prove every other in picture.things {
    if other != removed and not other.is_on(removed) { kept.has(other) }
  }
}
