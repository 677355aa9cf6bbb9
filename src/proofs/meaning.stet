// Lemmas for the claims in meaning.stet.
part of meaning

// No relation holds between a thing and itself, so a true sentence's phrases name different things.
proof fn enough_for_one_subject(kind: Phrase, said: Sentence, things: [Thing], subject: Thing) {
  require is_true(said, things), said.has_one_reading(), said.subject.article is not :all_of
  require things.has(subject), describes(said.subject, subject), is_at(subject, said.place, things)
  claim has_enough(kind, said, things)

  prove things.count(thing => describes(kind, thing) and thing == subject)
    >= share(kind, said.subject)

  match said.place {
    :at(_, landmark) => if share(kind, landmark) > 0 {
      prove things.count(thing => describes(landmark, thing) and thing != subject)
        >= share(kind, landmark)
      prove how_many(kind, things)
        >= things.count(thing => describes(kind, thing) and thing == subject)
          + things.count(thing => describes(landmark, thing) and thing != subject)
    }
    :between(_, _) => {
      left =
        things.count(thing => describes(kind, thing) and relates(subject, :right_of, thing, things))
      right =
        things.count(thing => describes(kind, thing) and relates(subject, :left_of, thing, things))
      prove left + right >= how_many_named(kind, said) - share(kind, said.subject)
      prove how_many(kind, things)
        >= things.count(thing => describes(kind, thing) and thing == subject) + left + right
    }
  }
}

proof fn only_one(named: Phrase, things: [Thing], one: Thing) {
  require how_many(named, things) <= 1, things.has(one), describes(named, one)
  claim every other in things {
    if describes(named, other) { other == one }
  }
}

proof fn enough_for_a_plural(kind: Phrase, said: Sentence, things: [Thing]) {
  require is_true(said, things), said.has_one_reading(), said.subject.article is :all_of
  require things.size <= Size.max_items()
  claim has_enough(kind, said, things)

  // None of the things that it's measured against is one of the subjects.
  inside = things.count(thing => describes(kind, thing) and describes(said.subject, thing))
  outside = things.count(thing => describes(kind, thing) and not describes(said.subject, thing))
  prove how_many(kind, things) == inside + outside
  prove inside >= share(kind, said.subject)
  match said.place {
    :at(_, landmark) => {
      prove every thing in things {
        if describes(landmark, thing) { not describes(said.subject, thing) }
      }

      prove if share(kind, landmark) > 0 { outside >= how_many(landmark, things) }
    }
    :between(first, second) => if first == second {
      two_at_the_ends(said.subject, first, things)
      prove if share(kind, first) > 0 {
        outside
          >= things.count(thing => describes(first, thing) and not describes(said.subject, thing))
      }
    } else {
      subject = things.first_where(thing => describes(said.subject, thing)) else return
      one = things.first_where(thing => describes(first, thing)) else return
      other = things.first_where(thing => describes(second, thing)) else return
      only_one(first, things, one)
      only_one(second, things, other)
      prove is_at(subject, said.place, things)
      prove one != other
      prove not is_at(one, said.place, things) and not is_at(other, said.place, things)
      prove not describes(said.subject, one) and not describes(said.subject, other)
      prove things.count(thing => describes(kind, thing) and thing == one) >= share(kind, first)
      prove things.count(thing => describes(kind, thing) and thing == other) >= share(kind, second)
      prove outside
        >= things.count(thing => describes(kind, thing) and thing == one)
          + things.count(thing => describes(kind, thing) and thing == other)
    }
  }
}

// What's beyond the leftmost subject, or the rightmost, can't be a subject too.
proof fn two_at_the_ends(subject: Phrase, side: Phrase, things: [Thing]) {
  require things.size <= Size.max_items(), how_many(subject, things) > 0
  require every thing in things {
    if describes(subject, thing) {
      has_landmark(thing, :right_of, side, things) and has_landmark(thing, :left_of, side, things)
    }
  }

  claim things.count(thing => describes(side, thing) and not describes(subject, thing)) >= 2

  subjects = things.filter(thing => describes(subject, thing))
  leftmost = subjects.min_by(thing => thing.column) else return
  rightmost = subjects.max_by(thing => thing.column) else return

  // So there's one beyond each end.
  prove things.any(thing => describes(side, thing) and thing.column < leftmost.column)
    and things.any(thing => describes(side, thing) and thing.column > rightmost.column)
}

proof fn enough_of(kind: Phrase, said: Sentence, things: [Thing]) {
  require is_true(said, things), said.has_one_reading(), things.size <= Size.max_items()
  claim has_enough(kind, said, things)

  if said.subject.article is :all_of {
    enough_for_a_plural(kind, said, things)
  } else if things.first_where(
    thing => describes(said.subject, thing) and is_at(thing, said.place, things)
  ) is some(subject) {
    enough_for_one_subject(kind, said, things, subject)
  }
}
