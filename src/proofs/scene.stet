// Lemmas for the claims in scene.stet.
part of scene

proof fn collides_only_with_itself(thing: Thing, things: [Thing]) {
  require things.has(thing), thing.end() <= columns, layout.nothing_overlaps(things)
  claim things.count(other => thing.collides(other)) == 1

  (first, last, level) = (thing.column, thing.end() - 1, thing.level)
  prove things.count(other => layout.takes_up(other, first, level)) <= 1
  prove things.count(other => layout.takes_up(other, last, level)) <= 1
  prove things.count(
    other => layout.takes_up(other, first, level) and layout.takes_up(other, last, level)
  ) >= 1
  prove things.count(other => thing.collides(other)) + things.count(
    other => layout.takes_up(other, first, level) and layout.takes_up(other, last, level)
  )
    == things.count(other => layout.takes_up(other, first, level))
      + things.count(other => layout.takes_up(other, last, level))
}
