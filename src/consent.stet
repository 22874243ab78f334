// When a use of an item is allowed. These rules are pure, and are asked afresh at each reading, so
// a change to any custodian's conditions takes effect at once.
import json { Json }
import sql { Row }

pub type Purpose =
  | cultural
  | research
  | teaching
  | exhibition
  | publication
  | commercial
  | ai_training

pub Purpose is Json
pub Purpose is Row

// A party's standing conditions, for all that it holds. It decides each request for a purpose
// that's in neither list. Terms are shown to users, and the service doesn't interpret them.
pub data Conditions is Json, Row {
  allowed: List<Purpose>,
  refused: List<Purpose>,
  terms: List<Text>,
}

// What a custodian adds to its conditions for one collection.
pub data Restrictions is Json, Row { ask_first: List<Purpose>, extra_terms: List<Text> }

pub data Custodian is Row { conditions: Conditions, restrictions: Restrictions }

// A custodian's word on one use. Until it has given its own, it may have the last custodian's.
pub type Decision = approved | refused | granted_before | not_granted_before
pub Decision is Json
pub Decision is Row

// A custodian's word on all of one user's uses of a collection, for one purpose.
pub data StandingDecision is Row { id: Int, decision: Decision, until: Moment?, reopen: Bool }

// The keys of these are parties' ids.
pub type Custodians = Map<Int, Custodian>
pub type Decisions = Map<Int, Decision>
pub type StandingDecisions = Map<Int, StandingDecision>

pub type Consent = allowed | awaiting | refused
pub Consent is Json
pub Consent is Row

pub fn Custodian.terms(self) -> List<Text> {
  claim every term: Text {
    result.has(term) == (@conditions.terms.has(term) or @restrictions.extra_terms.has(term))
  }

  @conditions.terms + @restrictions.extra_terms
}

// Returns the terms of all of an item's custodians, each once.
pub fn all_terms(custodians: Custodians) -> List<Text> {
  claim every _, custodian in custodians {
    every term in custodian.terms() { result.has(term) }
  }

  var terms = Set<Text>()
  for _, custodian in custodians { terms.extend(custodian.terms()) }
  terms.keys()
}

pub fn Custodian.allows_without_asking(self, purpose: Purpose) -> Bool {
  @conditions.allowed.has(purpose)
    and not @conditions.refused.has(purpose)
    and not @restrictions.ask_first.has(purpose)
}

pub fn Custodian.consent(self, purpose: Purpose, decision: Decision?) -> Consent {
  // A custodian's "no" always stands, whether it's in its conditions or about this use.
  claim (result is :refused) == (@conditions.refused.has(purpose) or decision is some(:refused))

  // Only its own "yes" counts, and never that of an earlier custodian.
  claim if result is :allowed {
    decision is some(:approved) or @conditions.allowed.has(purpose)
  }

  claim if decision is some(:approved) { result is not :awaiting }
  claim if decision is some(:not_granted_before) { result is not :allowed }

  // Once an inherited grant is out of the way, `ask_first` leaves nothing but its own approval.
  claim if result is :allowed and @restrictions.ask_first.has(purpose) {
    decision is some(:approved | :granted_before)
  }

  // A request that nobody has looked at gets through just where the custodian said that it may.
  claim if decision is none and result is not :refused {
    (result is :allowed)
      == (@conditions.allowed.has(purpose) and not @restrictions.ask_first.has(purpose))
  }

  if @conditions.refused.has(purpose) { return :refused }
  match decision {
    some(:approved) => :allowed
    some(:refused) => :refused
    some(:granted_before) => if @conditions.allowed.has(purpose) { :allowed } else { :awaiting }
    some(:not_granted_before) => :awaiting
    none => if @allows_without_asking(purpose) { :allowed } else { :awaiting }
  }
}

// Consent turns on the decision and on three facts about the purpose, and on nothing else. So a
// test of each combination of those shows that the list of awaiting uses, which is in SQL, follows
// it.
pub proof fn consent_has_few_cases(
  one: Custodian,
  purpose: Purpose,
  other: Custodian,
  other_purpose: Purpose,
  decision: Decision?,
) {
  require one.conditions.allowed.has(purpose) == other.conditions.allowed.has(other_purpose)
  require one.conditions.refused.has(purpose) == other.conditions.refused.has(other_purpose)
  require one.restrictions.ask_first.has(purpose) == other.restrictions.ask_first.has(other_purpose)

  claim one.consent(purpose, decision) == other.consent(other_purpose, decision)
}

// Pausing an inherited use makes it await the custodian. It never opens a use, whatever `ask_first`
// later has, and taking the purpose out again puts the use back as it was.
pub proof fn pausing_never_widens(custodian: Custodian, purpose: Purpose) {
  claim custodian.consent(purpose, none)
    == if custodian.restrictions.ask_first.has(purpose)
        and not custodian.conditions.refused.has(purpose) {
          :awaiting
        } else {
          custodian.consent(purpose, :granted_before)
        }
}

// What an item's custodians say together.
pub fn joint(custodians: Custodians, purpose: Purpose, decisions: Decisions) -> Consent {
  claim (result is :allowed)
    == (custodians.size > 0 and every id, custodian in custodians {
      custodian.consent(purpose, decisions.get(id)) is :allowed
    })

  claim (result is :refused)
    == any id, custodian in custodians { custodian.consent(purpose, decisions.get(id)) is :refused }

  if custodians.any((id, each) => each.consent(purpose, decisions.get(id)) is :refused) {
    return :refused
  }

  is_unanimous = custodians.all((id, each) => each.consent(purpose, decisions.get(id)) is :allowed)
  if is_unanimous and not custodians.is_empty() { :allowed } else { :awaiting }
}
