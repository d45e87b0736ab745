// A lemma about the score.
part of score

pub proof fn a_longer_wait_never_scores_more(shorter: Ticks, longer: Ticks) {
  require shorter <= longer

  claim points(longer) <= points(shorter)
}
