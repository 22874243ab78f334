const archive = 1
const iwi = 2
const hapu = 3

fn allowing(take allowed: List<Purpose>, take terms: List<Text> = []) -> Custodian {
  Custodian {
    conditions: Conditions { allowed, refused: [], terms },
    restrictions: Restrictions { ask_first: [], extra_terms: [] },
    sent_ask_first: [],
  }
}

fn to_iwi(take before: Custodians, giver: Int, conditions: Conditions) -> Succession {
  Succession { before, giver, recipient: iwi, recipient_conditions: conditions, giver_stays: false }
}

fn uncovered() -> Covers {
  Covers { on_item: Map(), on_record: Map(), carried_until: none, now: Moment.epoch() }
}

test "a generous community doesn't open what the giver kept closed" {
  before = Map.of_pairs([(archive, allowing([:teaching], ["No names."]))])
  change = to_iwi(before, archive, allowing([:teaching, :research]).conditions)
  after = change.custodians()
  expect after.keys() == [iwi] and after[iwi].terms() == ["No names."]
  expect consent.joint(after, :teaching, Map(), uncovered()) == :allowed
  expect consent.joint(after, :research, Map(), uncovered()) == :awaiting

  refusal = Map.of_pairs([(archive, Decision.refused)])
  expect consent.joint(
    after,
    :teaching,
    change.decisions(:teaching, refusal, uncovered()),
    uncovered(),
  ) == :awaiting
}

test "a joint custodian's refusal doesn't leave with it" {
  before = Map.of_pairs([(iwi, allowing([])), (hapu, allowing([]))])
  change = to_iwi(before, hapu, before[iwi].conditions)
  split = Map.of_pairs([(iwi, Decision.approved), (hapu, :refused)])
  expect consent.joint(
    change.custodians(),
    :research,
    change.decisions(:research, split, uncovered()),
    uncovered(),
  ) == :awaiting

  agreed = Map.of_pairs([(iwi, Decision.approved), (hapu, :approved)])
  expect consent.joint(
    change.custodians(),
    :research,
    change.decisions(:research, agreed, uncovered()),
    uncovered(),
  ) == :allowed
}
