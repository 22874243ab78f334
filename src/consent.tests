fn custodian(take allowed: List<Purpose>, take refused: List<Purpose> = []) -> Custodian {
  Custodian {
    conditions: Conditions { allowed, refused, terms: [] },
    restrictions: Restrictions { ask_first: [], extra_terms: [] },
  }
}

test "a jointly held item needs every custodian" {
  both = Map.of_pairs([
    (1, custodian([:research, :teaching])),
    (2, custodian([:research], [:commercial])),
  ])
  expect joint(both, :research, Map()) == :allowed
  expect joint(both, :teaching, Map()) == :awaiting
  expect joint(both, :teaching, Map.of_pairs([(2, Decision.approved)])) == :allowed
  expect joint(both, :research, Map.of_pairs([(1, Decision.refused)])) == :refused
  expect joint(both, :commercial, Map.of_pairs([(1, Decision.approved), (2, :approved)]))
    == :refused
}

test "the approval of someone who isn't a custodian counts for nothing" {
  approval = Map.of_pairs([(9, Decision.approved)])
  expect joint(Map.of_pairs([(1, custodian([]))]), :research, approval) == :awaiting
  expect joint(Map(), :research, approval) == :awaiting
}

test "an earlier permission goes on only if the new custodian's conditions allow it" {
  expect custodian([:research]).consent(:research, :granted_before) == :allowed
  expect custodian([]).consent(:research, :granted_before) == :awaiting
  expect custodian([:research]).consent(:research, :not_granted_before) == :awaiting
}

expect custodian([:research], [:research]).consent(:research, none) == :refused
