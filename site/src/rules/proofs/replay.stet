// Facts about replaying a list of decisions.
part of terms

pub proof fn replay_keeps_all(terms: Terms, decisions: [Decision]) {
  require terms.all_stand(decisions)
  claim terms.standing(decisions) == decisions

  if decisions.size > 0 { replay_keeps_all(terms, decisions[..decisions.size - 1]) }
}

pub proof fn ids_differ(terms: Terms, decisions: [Decision]) {
  require terms.all_stand(decisions)
  claim every later, decision in decisions {
    every earlier in 0..later { decisions[earlier].id != decision.id }
  }
}
