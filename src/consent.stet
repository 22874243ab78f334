// When a use of an item is allowed. These rules are pure, and are asked afresh at each reading, so
// a change to any custodian's conditions takes effect at once.
import json { Json }
import sql { Row }

pub type Purpose =
  | cultural
  | research
  | teaching
  | exhibition
  | publication
  | commercial
  | ai_training

pub Purpose is Json
pub Purpose is Row

// A party's standing conditions, for all that it holds. It decides each request for a purpose
// that's in neither list. Terms are shown to users, and the service doesn't interpret them.
pub data Conditions is Json, Row {
  allowed: List<Purpose>,
  refused: List<Purpose>,
  terms: List<Text>,
}

// What a custodian adds to its conditions for one collection.
pub data Restrictions is Json, Row { ask_first: List<Purpose>, extra_terms: List<Text> }

// `sent_ask_first` is the list that it last sent itself, without what it has inherited.
pub data Custodian is Row {
  conditions: Conditions,
  restrictions: Restrictions,
  sent_ask_first: List<Purpose>,
}

// A custodian's word on one use. Until it has given its own, it may have the last custodian's.
pub type Decision = approved | refused | granted_before | not_granted_before
pub Decision is Json
pub Decision is Row

// A custodian's word on all of one user's uses of a collection, for one purpose.
pub data StandingDecision is Row { id: Int, decision: Decision, until: Moment?, reopen: Bool }

// The keys of these are parties' ids.
pub type Custodians = Map<Int, Custodian>
pub type Decisions = Map<Int, Decision>
pub type StandingDecisions = Map<Int, StandingDecision>

// The standing decisions about one use's user and purpose, and the moment at which it's judged.
// `on_item` are those in its item's collection, and `on_record` those in the collection of the
// record that the item is, or belongs to. `carried_until` is the earliest end that the use has
// brought from a collection where its item was filed before. It binds every custodian.
pub data Covers {
  on_item: StandingDecisions,
  on_record: StandingDecisions,
  carried_until: Moment?,
  now: Moment,
}

// One custodian's part of those.
pub data Cover {
  on_item: StandingDecision?,
  on_record: StandingDecision?,
  carried_until: Moment?,
  now: Moment,
}

pub fn Covers.by(self, id: Int) -> Cover {
  Cover {
    on_item: @on_item.get(id),
    on_record: @on_record.get(id),
    carried_until: @carried_until,
    now: @now,
  }
}

// Only a "no" reaches from a record to its transcripts and descriptions in other collections.
fn Cover.objects(self, objection: Decision) -> Bool {
  @on_item?.decision == some(objection) or @on_record?.decision == some(objection)
}

pub fn Cover.until(self) -> Moment? {
  own = (@on_item else return @carried_until).until else return @carried_until
  if @carried_until is some(carried) { min(own, carried) } else { own }
}

fn Cover.has_ended(self) -> Bool { @until() is some(end) and end <= @now }
fn Cover.approves(self) -> Bool { @on_item?.decision is some(:approved) }
fn Cover.reopens(self) -> Bool { @approves() and @on_item?.reopen is some(true) }

pub type Consent = allowed | awaiting | refused
pub Consent is Json
pub Consent is Row

pub fn Custodian.terms(self) -> List<Text> {
  claim every term: Text {
    result.has(term) == (@conditions.terms.has(term) or @restrictions.extra_terms.has(term))
  }

  @conditions.terms + @restrictions.extra_terms
}

// Returns the terms of all of an item's custodians, each once.
pub fn all_terms(custodians: Custodians) -> List<Text> {
  claim every _, custodian in custodians {
    every term in custodian.terms() { result.has(term) }
  }

  var terms = Set<Text>()
  for _, custodian in custodians { terms.extend(custodian.terms()) }
  terms.keys()
}

pub fn Custodian.allows_without_asking(self, purpose: Purpose) -> Bool {
  @conditions.allowed.has(purpose)
    and not @conditions.refused.has(purpose)
    and not @restrictions.ask_first.has(purpose)
}

pub fn Custodian.consent(self, purpose: Purpose, decision: Decision?, cover: Cover) -> Consent {
  spec on_item = cover.on_item?.decision
  spec on_record = cover.on_record?.decision
  spec is_approved = decision is some(:approved) or on_item is some(:approved)

  // A custodian's "no" always stands, whether it's in its conditions, about this use or standing.
  claim (result is :refused)
    == (@conditions.refused.has(purpose)
      or decision is some(:refused)
      or on_item is some(:refused)
      or on_record is some(:refused))

  // Only its own "yes" counts, and never that of an earlier custodian or for another collection.
  claim if result is :allowed { is_approved or @conditions.allowed.has(purpose) }

  claim if decision is some(:approved) { result is not :awaiting }

  // What an earlier custodian held back is only opened on purpose.
  claim if decision is some(:not_granted_before)
      or on_item is some(:not_granted_before)
      or on_record is some(:not_granted_before) {
    result is not :allowed
      or decision is some(:approved)
      or (cover.on_item is some(own) and own.decision is :approved and own.reopen)
  }

  // Once an `until` has come, nothing counts but an approval of that very use.
  spec is_carried_over = cover.carried_until is some(carried) and carried <= cover.now
  spec is_over =
    is_carried_over or (cover.on_item is some(own) and own.until is some(end) and end <= cover.now)
  claim if is_over and result is :allowed { decision is some(:approved) }

  // Until then, a standing approval answers every request, but for those that it has to reopen.
  claim if cover.on_item is some(own) and own.decision is :approved and not is_over {
    if own.reopen
        or (decision is not some(:not_granted_before)
          and on_record is not some(:not_granted_before)) {
      result is not :awaiting
    }
  }

  // Once an inherited grant is out of the way, `ask_first` leaves nothing but its own approval.
  claim if result is :allowed and @restrictions.ask_first.has(purpose) {
    is_approved or decision is some(:granted_before)
  }

  // A request that nobody has looked at gets through just where the custodian said that it may.
  claim if decision is none
      and on_item is none
      and not is_carried_over
      and on_record is not some(:not_granted_before)
      and result is not :refused {
    (result is :allowed)
      == (@conditions.allowed.has(purpose) and not @restrictions.ask_first.has(purpose))
  }

  if @conditions.refused.has(purpose) or decision is some(:refused) or cover.objects(:refused) {
    return :refused
  }

  if decision is some(:approved) { return :allowed }
  if cover.has_ended() { return :awaiting }

  is_withheld = decision is some(:not_granted_before) or cover.objects(:not_granted_before)
  if is_withheld and not cover.reopens() { return :awaiting }
  if cover.approves() { return :allowed }
  if decision is some(:granted_before) and @conditions.allowed.has(purpose) { return :allowed }
  if @allows_without_asking(purpose) { :allowed } else { :awaiting }
}

// Consent turns on the decision, three facts about the purpose and four about the cover, and on
// nothing else. So a test of each combination of those shows that the list of awaiting uses, which
// is in SQL, follows it.
pub proof fn consent_has_few_cases(
  one: Custodian,
  purpose: Purpose,
  other: Custodian,
  other_purpose: Purpose,
  decision: Decision?,
  cover: Cover,
  other_cover: Cover,
) {
  require one.conditions.allowed.has(purpose) == other.conditions.allowed.has(other_purpose)
  require one.conditions.refused.has(purpose) == other.conditions.refused.has(other_purpose)
  require one.restrictions.ask_first.has(purpose) == other.restrictions.ask_first.has(other_purpose)
  require cover.on_item?.decision == other_cover.on_item?.decision
  require cover.on_record?.decision == other_cover.on_record?.decision
  require cover.has_ended() == other_cover.has_ended()
  require cover.reopens() == other_cover.reopens()

  claim one.consent(purpose, decision, cover) == other.consent(other_purpose, decision, other_cover)
}

// Pausing an inherited use makes it await the custodian, unless that has a standing approval. It
// never opens a use, whatever `ask_first` later has, and taking the purpose out again puts the use
// back as it was.
pub proof fn pausing_never_widens(custodian: Custodian, purpose: Purpose, cover: Cover) {
  claim custodian.consent(purpose, none, cover)
    == if custodian.restrictions.ask_first.has(purpose)
        and custodian.consent(purpose, :granted_before, cover) is not :refused
        and cover.on_item?.decision is not some(:approved) {
          :awaiting
        } else {
          custodian.consent(purpose, :granted_before, cover)
        }
}

// What an item's custodians say together.
pub fn joint(
  custodians: Custodians,
  purpose: Purpose,
  decisions: Decisions,
  covers: Covers,
) -> Consent {
  claim (result is :allowed)
    == (custodians.size > 0 and every id, custodian in custodians {
      custodian.consent(purpose, decisions.get(id), covers.by(id)) is :allowed
    })

  claim (result is :refused) == any id, custodian in custodians {
    custodian.consent(purpose, decisions.get(id), covers.by(id)) is :refused
  }

  if custodians.any(
    (id, each) => each.consent(purpose, decisions.get(id), covers.by(id)) is :refused
  ) {
    return :refused
  }

  is_unanimous = custodians.all(
    (id, each) => each.consent(purpose, decisions.get(id), covers.by(id)) is :allowed
  )
  if is_unanimous and not custodians.is_empty() { :allowed } else { :awaiting }
}
