// Lemmas for the claims of `Exercise.toggle`.
part of exercise

proof fn unpicking_spares_other_facts(before: Exercise, said: Sentence) {
  claim before.sentences
      .filter(kept => kept != said)
      .filter(pick => not before.is_one_fact(said, pick))
    == before.sentences.filter(pick => not before.is_one_fact(said, pick))

  narrower_filter(
    before.sentences,
    kept => kept != said,
    pick => not before.is_one_fact(said, pick),
  )
}

// Going by the list of replaced picks is the same as going by their fact, and putting the new
// wording among the rest leaves those in order.
proof fn picking_replaces_one_fact(
  before: Exercise,
  said: Sentence,
  replaced: [Sentence],
  at: Int,
) {
  spec picks = before.sentences
  spec rest = picks.filter(pick => not before.is_one_fact(said, pick))

  require replaced == picks.filter(pick => before.is_one_fact(said, pick))
  require at == (picks.find_where(pick => replaced.has(pick)) else picks.size)

  claim at == (picks.find_where(pick => before.is_one_fact(said, pick)) else picks.size)
  claim picks.filter(pick => not replaced.has(pick)) == rest
  claim if at <= rest.size {
    (rest[..at] + [said] + rest[at..]).filter(pick => not before.is_one_fact(said, pick)) == rest
  }

  prove every pick in picks { replaced.has(pick) == before.is_one_fact(said, pick) }
  insert_filtered(rest, at, said, pick => not before.is_one_fact(said, pick))
}

proof fn narrower_filter(
  picks: [Sentence],
  wide: fn(Sentence) -> Bool,
  narrow: fn(Sentence) -> Bool,
) {
  require every pick in picks { wide(pick) or not narrow(pick) }
  claim picks.filter(wide).filter(narrow) == picks.filter(narrow)
}

proof fn insert_filtered(picks: [Sentence], at: Int, said: Sentence, keeps: fn(Sentence) -> Bool) {
  require not keeps(said)
  claim if 0 <= at <= picks.size {
    (picks[..at] + [said] + picks[at..]).filter(keeps) == picks.filter(keeps)
  }
}
