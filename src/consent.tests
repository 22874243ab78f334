fn custodian(take allowed: List<Purpose>, take refused: List<Purpose> = []) -> Custodian {
  Custodian {
    conditions: Conditions { allowed, refused, terms: [] },
    restrictions: Restrictions { ask_first: [], extra_terms: [] },
    sent_ask_first: [],
  }
}

fn uncovered() -> Covers {
  Covers { on_item: Map(), on_record: Map(), carried_until: none, now: Moment.epoch() }
}

test "a jointly held item needs every custodian" {
  both = Map.of_pairs([
    (1, custodian([:research, :teaching])),
    (2, custodian([:research], [:commercial])),
  ])
  expect joint(both, :research, Map(), uncovered()) == :allowed
  expect joint(both, :teaching, Map(), uncovered()) == :awaiting
  expect joint(both, :teaching, Map.of_pairs([(2, Decision.approved)]), uncovered()) == :allowed
  expect joint(both, :research, Map.of_pairs([(1, Decision.refused)]), uncovered()) == :refused
  expect joint(
    both,
    :commercial,
    Map.of_pairs([(1, Decision.approved), (2, :approved)]),
    uncovered(),
  ) == :refused
}

test "the approval of someone who isn't a custodian counts for nothing" {
  approval = Map.of_pairs([(9, Decision.approved)])
  expect joint(Map.of_pairs([(1, custodian([]))]), :research, approval, uncovered()) == :awaiting
  expect joint(Map(), :research, approval, uncovered()) == :awaiting
}

test "an earlier permission goes on only if the new custodian's conditions allow it" {
  expect custodian([:research]).consent(:research, :granted_before, uncovered().by(1)) == :allowed
  expect custodian([]).consent(:research, :granted_before, uncovered().by(1)) == :awaiting
  expect custodian([:research]).consent(:research, :not_granted_before, uncovered().by(1))
    == :awaiting
}

expect custodian([:research], [:research]).consent(:research, none, uncovered().by(1)) == :refused

test "a standing approval ends at the very moment of its until" {
  end = Moment.from_seconds(1_000)
  approval = StandingDecision { id: 1, decision: :approved, until: end, reopen: true }
  for (now, expected) in [
    (end - 1us, Consent.allowed),
    (end, Consent.awaiting),
    (end + 1us, Consent.awaiting),
  ] {
    cover = Cover { on_item: approval, on_record: approval, carried_until: none, now }
    expect custodian([:research]).consent(:research, none, cover) == expected
    carried = Cover { on_item: none, on_record: none, carried_until: end, now }
    expect custodian([:research]).consent(:research, none, carried) == expected
  }
}
