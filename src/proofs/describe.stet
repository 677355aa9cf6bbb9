// Lemmas for the claims in describe.stet.
part of describe

spec fn has_every_candidate(all: [Sentence], names: [Phrase]) -> Bool {
  every subject in names {
    every first in names {
      (every relation: Relation { all.has(Sentence { subject, place: :at(relation, first) }) })
        and every second in names {
          all.has(Sentence { subject, place: :between(first, second) })
            or all.has(Sentence { subject, place: :between(second, first) })
        }
    }
  }
}

spec fn is_made_of(place: Place, names: [Phrase]) -> Bool {
  match place {
    :at(_, landmark) => names.has(landmark)
    :between(first, second) => names.has(first) and names.has(second)
  }
}

// Every true sentence that can be made of the names is offered, and each thing has a name.
spec fn is_thorough(
  things: [Thing],
  names: [Phrase],
  all: [Sentence],
  offered: [Sentence],
) -> Bool {
  has_every_candidate(all, names)
    and (every thing in things {
      any named in names { is_name_for(named, thing, things) }
    })
    and every said in all {
      if said.has_one_reading() and meaning.is_true(said, things) { offered.has(said) }
    }
}

proof fn nothing_goes_unsaid(
  things: [Thing],
  names: [Phrase],
  all: [Sentence],
  offered: [Sentence],
) {
  require is_thorough(things, names, all, offered)
  claim tells_every_relation(offered, things) and tells_every_between(offered, things)

  prove every thing in things {
    every other in things {
      every relation: Relation {
        if meaning.relates(thing, relation, other, things) {
          any said in offered { tells(said, thing, relation, other) }
        }
      }
    }
  } by {
    relation_is_told(things, names, all, offered, thing, relation, other)
  }

  prove every thing in things {
    every left in things {
      every right in things {
        if stands_between(thing, left, right, things) {
          any said in offered { tells_between(said, thing, left, right) }
        }
      }
    }
  } by {
    between_is_told(things, names, all, offered, thing, left, right)
  }
}

proof fn relation_is_told(
  things: [Thing],
  names: [Phrase],
  all: [Sentence],
  offered: [Sentence],
  thing: Thing,
  relation: Relation,
  other: Thing,
) {
  require is_thorough(things, names, all, offered), things.has(thing), things.has(other)
  require meaning.relates(thing, relation, other, things)
  claim any said in offered { tells(said, thing, relation, other) }

  subject = names.first_where(named => is_name_for(named, thing, things)) else return
  landmark = names.first_where(named => is_name_for(named, other, things)) else return
  said = Sentence { subject, place: :at(relation, landmark) }
  prove all.has(said)
}

proof fn between_is_told(
  things: [Thing],
  names: [Phrase],
  all: [Sentence],
  offered: [Sentence],
  thing: Thing,
  left: Thing,
  right: Thing,
) {
  require is_thorough(things, names, all, offered),
    things.has(thing),
    things.has(left),
    things.has(right)
  require stands_between(thing, left, right, things)
  claim any said in offered { tells_between(said, thing, left, right) }

  subject = names.first_where(named => is_name_for(named, thing, things)) else return
  first = names.first_where(named => is_name_for(named, left, things)) else return
  second = names.first_where(named => is_name_for(named, right, things)) else return
  forward = Sentence { subject, place: :between(first, second) }
  said = if all.has(forward) {
    forward
  } else {
    Sentence { subject, place: :between(second, first) }
  }

  prove all.has(said)
  prove meaning.is_true(said, things)
}
