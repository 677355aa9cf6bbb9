// Lemmas for the claim that picking leaves the other facts' picks alone.
part of exercise

proof fn narrower_filter(
  picks: [Sentence],
  wide: fn(Sentence) -> Bool,
  narrow: fn(Sentence) -> Bool,
) {
  require every pick in picks { wide(pick) or not narrow(pick) }
  claim picks.filter(wide).filter(narrow) == picks.filter(narrow)
}

proof fn insert_filtered(picks: [Sentence], at: Int, said: Sentence, keeps: fn(Sentence) -> Bool) {
  require not keeps(said)
  claim if 0 <= at <= picks.size {
    (picks[..at] + [said] + picks[at..]).filter(keeps) == picks.filter(keeps)
  }
}
