// What a community inherits when it takes over from a custodian. The giver may leave, so whatever
// the giver was holding back, the community goes on holding back until it decides otherwise.
import ./consent {
  Conditions, Cover, Covers, Custodian, Custodians, Decision, Decisions, Purpose, Restrictions,
  StandingDecision, StandingDecisions,
}

// A change of one collection's custodians. The recipient may already be one of them.
pub data Succession {
  before: Custodians,
  giver: Int,
  recipient: Int,
  recipient_conditions: Conditions,
  giver_stays: Bool,
} where before.has(giver) and giver != recipient

// The recipient, before it has inherited anything.
fn Succession.heir(self) -> Custodian {
  @before.get(@recipient) else Custodian {
    conditions: @recipient_conditions,
    restrictions: Restrictions { ask_first: [], extra_terms: [] },
    sent_ask_first: [],
  }
}

fn inherit(heir: Custodian, giver: Custodian) -> Custodian {
  claim result.conditions == heir.conditions
  claim every purpose: Purpose {
    result.restrictions.ask_first.has(purpose)
      == (heir.restrictions.ask_first.has(purpose) or not giver.allows_without_asking(purpose))
  }

  // No term is dropped.
  claim every term in heir.restrictions.extra_terms { result.restrictions.extra_terms.has(term) }
  claim every term in giver.conditions.terms { result.restrictions.extra_terms.has(term) }
  claim every term in giver.restrictions.extra_terms { result.restrictions.extra_terms.has(term) }

  own = heir.restrictions
  Custodian {
    conditions: heir.conditions,
    restrictions: Restrictions {
      ask_first: Purpose.all.filter(
        each => own.ask_first.has(each) or not giver.allows_without_asking(each)
      ),
      extra_terms: own.extra_terms + giver.terms().filter(term => not own.extra_terms.has(term)),
    },
    sent_ask_first: heir.sent_ask_first,
  }
}

pub fn Succession.custodians(self) -> Custodians {
  // The recipient joins, and nobody else does. Nobody leaves but the giver.
  claim every id: Int {
    result.has(id) == (id == @recipient or (@before.has(id) and (id != @giver or @giver_stays)))
  }

  claim every id, custodian in result { id == @recipient or @before.get(id) == some(custodian) }

  // No term is lost. A transfer only saves restrictions, so the giver's terms have to be in those.
  claim every term in @before[@giver].conditions.terms + @before[@giver].restrictions.extra_terms {
    result[@recipient].restrictions.extra_terms.has(term)
  }

  claim if @before.get(@recipient) is some(own) {
    every term in own.restrictions.extra_terms {
      result[@recipient].restrictions.extra_terms.has(term)
    }
  }

  // For the same reason, the recipient's conditions have to be left as they were.
  claim result[@recipient].conditions
    == if @before.get(@recipient) is some(own) { own.conditions } else { @recipient_conditions }

  // The recipient is asked about whatever the giver was, even if its conditions later allow that.
  claim every purpose: Purpose {
    if not @before[@giver].allows_without_asking(purpose) {
      result[@recipient].restrictions.ask_first.has(purpose)
    }
  }

  // What it inherits doesn't count as sent, and what it had sent still does.
  claim result[@recipient].sent_ask_first
    == if @before.get(@recipient) is some(own) { own.sent_ask_first } else { List<Purpose>() }

  var after = copy @before
  if not @giver_stays { _ = after.swap_remove(@giver) }
  after.put(@recipient, inherit(@heir(), @before[@giver]))
  after
}

table inherited(decision: Decision) -> Decision {
  :approved or :granted_before    => :granted_before
  :refused or :not_granted_before => :not_granted_before
}

fn passed_on(standing: StandingDecision) -> StandingDecision {
  StandingDecision { ..standing, decision: inherited(standing.decision), reopen: false }
}

table strictness(decision: Decision) -> Int {
  :refused                     => 2
  :not_granted_before          => 1
  :approved or :granted_before => 0
}

fn is_stricter(one: StandingDecision, other: StandingDecision) -> Bool {
  if strictness(one.decision) != strictness(other.decision) {
    return strictness(one.decision) > strictness(other.decision)
  }

  end = one.until else return false
  other_end = other.until else return true
  end < other_end
}

fn Succession.inherited_standing(self, standing: StandingDecisions) -> StandingDecision? {
  given = standing.get(@giver).map(each => passed_on(each))
  if not @before.has(@recipient) { return given }
  var own = standing.get(@recipient) else return given

  // Its approval needed the giver's beside it, and would be enough alone once the giver had left.
  if own.decision is :approved { own = passed_on(own) }
  if given is some(theirs) and is_stricter(theirs, own) { theirs } else { own }
}

// Whether `kept` objects if `earlier` did, and either objects or ends no later.
spec fn holds_back_as_much(kept: StandingDecision, earlier: StandingDecision) -> Bool {
  kept.decision is :refused | :not_granted_before
    or (earlier.decision is :approved | :granted_before
      and if earlier.until is some(end) {
        kept.until is some(own_end) and own_end <= end
      } else {
        true
      })
}

// Returns the standing decisions that a part has afterward, about one user and purpose. Each has
// the id of the one that it came from.
pub fn Succession.standing(self, standing: StandingDecisions) -> StandingDecisions {
  // Only the recipient's changes, and a giver that leaves has none.
  claim every id: Int {
    if id != @recipient {
      result.get(id) == if id == @giver and not @giver_stays { none } else { standing.get(id) }
    }
  }

  // The recipient is left approving nothing, and refusing just what it had refused itself.
  claim result.get(@recipient)?.decision is not some(:approved)
  claim (result.get(@recipient)?.decision is some(:refused))
    == (@before.has(@recipient) and standing.get(@recipient)?.decision is some(:refused))

  // It holds back at least what either of the two did.
  claim every id in [@giver, @recipient] {
    if @before.has(id) and standing.get(id) is some(earlier) {
      result.get(@recipient) is some(kept) and holds_back_as_much(kept, earlier)
    }
  }

  var after = copy standing
  if not @giver_stays { _ = after.swap_remove(@giver) }
  match @inherited_standing(standing) {
    some(kept) => after.put(@recipient, kept)
    none => _ = after.swap_remove(@recipient)
  }

  after
}

// A record's part changes hands just as its transcripts' do, so one succession gives both.
pub fn Succession.covers(self, covers: Covers) -> Covers {
  Covers {
    on_item: @standing(covers.on_item),
    on_record: @standing(covers.on_record),
    carried_until: covers.carried_until,
    now: covers.now,
  }
}

fn Succession.inherited_decision(
  self,
  purpose: Purpose,
  decisions: Decisions,
  covers: Covers,
) -> Decision? {
  own = if @before.has(@recipient) { decisions.get(@recipient) } else { none }
  if own is some(:refused) { return own }
  if @before[@giver].consent(purpose, decisions.get(@giver), covers.by(@giver)) is not :allowed {
    return :not_granted_before
  }

  // A recipient that had already decided, or had chosen to be asked, is left as it was.
  if own is not none or @heir().restrictions.ask_first.has(purpose) { own } else { :granted_before }
}

// Returns the decisions that one use has afterward.
pub fn Succession.decisions(
  self,
  purpose: Purpose,
  decisions: Decisions,
  covers: Covers,
) -> Decisions {
  // What the giver didn't allow stays closed until the recipient approves it, whatever the
  // recipient's conditions come to be.
  claim if @before[@giver].consent(purpose, decisions.get(@giver), covers.by(@giver))
      is not :allowed {
    result.get(@recipient) is some(:refused | :not_granted_before)
  }

  // Nor is a refusal lost by anyone who stays.
  claim every id, _ in @before {
    if decisions.get(id) is some(:refused) and (id != @giver or @giver_stays) {
      result.get(id) is some(:refused)
    }
  }

  var after = copy decisions
  if not @giver_stays { _ = after.swap_remove(@giver) }
  match @inherited_decision(purpose, decisions, covers) {
    some(decision) => after.put(@recipient, decision)
    none => _ = after.swap_remove(@recipient)
  }

  after
}

// A use that's allowed after a transfer was allowed before it.
pub proof fn never_widens_a_use(
  change: Succession,
  purpose: Purpose,
  decisions: Decisions,
  covers: Covers,
) {
  claim if consent.joint(
    change.custodians(),
    purpose,
    change.decisions(purpose, decisions, covers),
    change.covers(covers),
  ) is :allowed {
    consent.joint(change.before, purpose, decisions, covers) is :allowed
  }

  after = change.custodians()
  decided = change.decisions(purpose, decisions, covers)
  covered = change.covers(covers)
  if consent.joint(after, purpose, decided, covered) is :allowed {
    prove after[change.recipient].consent(
      purpose,
      decided.get(change.recipient),
      covered.by(change.recipient),
    ) is :allowed
    prove every id, custodian in change.before {
      custodian.consent(purpose, decisions.get(id), covers.by(id)) is :allowed
    } by {
      if id != change.giver and id != change.recipient {
        prove after.get(id) == some(custodian)
          and decided.get(id) == decisions.get(id)
          and covered.by(id) == covers.by(id)
      }
    }
  }
}

// Nor does it open an item to requests that haven't been made yet, at any moment.
pub proof fn never_widens_new_requests(change: Succession, purpose: Purpose, covers: Covers) {
  claim if consent.joint(change.custodians(), purpose, Map(), change.covers(covers)) is :allowed {
    consent.joint(change.before, purpose, Map(), covers) is :allowed
  }

  after = change.custodians()
  covered = change.covers(covers)
  if consent.joint(after, purpose, Map(), covered) is :allowed {
    prove after[change.recipient].consent(purpose, none, covered.by(change.recipient)) is :allowed
    prove every id, custodian in change.before {
      custodian.consent(purpose, none, covers.by(id)) is :allowed
    } by {
      if id != change.giver and id != change.recipient {
        prove after.get(id) == some(custodian) and covered.by(id) == covers.by(id)
      }
    }
  }
}

// Nor does it let a use outlast an `until`. Whether that comes before the transfer or after it, the
// use is then only open if its custodian, or the recipient in the giver's place, had approved it.
pub proof fn keeps_every_end(
  change: Succession,
  id: Int,
  purpose: Purpose,
  decisions: Decisions,
  covers: Covers,
  later: Moment,
) {
  require change.before.has(id)
  require covers.on_item.get(id) is some(own) and own.until is some(end) and end <= later

  spec heir = if id == change.giver and not change.giver_stays { change.recipient } else { id }
  claim if consent.joint(
    change.custodians(),
    purpose,
    change.decisions(purpose, decisions, covers),
    Covers { ..change.covers(covers), now: later },
  ) is :allowed {
    change.before.has(heir) and decisions.get(heir) is some(:approved)
  }

  after = change.custodians()
  decided = change.decisions(purpose, decisions, covers)
  covered = Covers { ..change.covers(covers), now: later }
  if consent.joint(after, purpose, decided, covered) is :allowed {
    prove after[heir].consent(purpose, decided.get(heir), covered.by(heir)) is :allowed
    prove decided.get(heir) is some(:approved)
  }
}

// Nor an `until` that it brought from another collection, unless the recipient had approved the
// use.
pub proof fn keeps_a_carried_end(
  change: Succession,
  purpose: Purpose,
  decisions: Decisions,
  covers: Covers,
  later: Moment,
) {
  require covers.carried_until is some(end) and end <= later

  claim if consent.joint(
    change.custodians(),
    purpose,
    change.decisions(purpose, decisions, covers),
    Covers { ..change.covers(covers), now: later },
  ) is :allowed {
    change.before.has(change.recipient) and decisions.get(change.recipient) is some(:approved)
  }
}

// Whether `kept` is what's left of these decisions when a use is withdrawn and asked for again.
spec fn is_asked_again(decisions: Decisions, kept: Decisions) -> Bool {
  every id: Int {
    kept.get(id)
      == if decisions.get(id) is some(:refused | :not_granted_before) {
        decisions.get(id)
      } else {
        none
      }
  }
}

// Nor to someone who withdraws a use and asks again, when that wouldn't have worked before.
pub proof fn never_widens_asking_again(
  change: Succession,
  purpose: Purpose,
  decisions: Decisions,
  kept_before: Decisions,
  kept_after: Decisions,
  covers: Covers,
) {
  require is_asked_again(decisions, kept_before)
  require is_asked_again(change.decisions(purpose, decisions, covers), kept_after)

  claim if consent.joint(change.custodians(), purpose, kept_after, change.covers(covers))
      is :allowed {
    consent.joint(change.before, purpose, kept_before, covers) is :allowed
  }

  after = change.custodians()
  covered = change.covers(covers)
  if consent.joint(after, purpose, kept_after, covered) is :allowed {
    prove after[change.recipient].consent(
      purpose,
      kept_after.get(change.recipient),
      covered.by(change.recipient),
    ) is :allowed
    prove every id, custodian in change.before {
      custodian.consent(purpose, kept_before.get(id), covers.by(id)) is :allowed
    } by {
      if id != change.giver and id != change.recipient {
        prove after.get(id) == some(custodian)
          and kept_after.get(id) == kept_before.get(id)
          and covered.by(id) == covers.by(id)
      }
    }
  }
}

// A custodian that has sent a purpose in `ask_first` has no inherited grant of it. No transfer that
// it stays through gives it one or takes the purpose out, so only its own approval goes on
// counting.
pub proof fn keeps_asking_first(
  change: Succession,
  id: Int,
  purpose: Purpose,
  decisions: Decisions,
  covers: Covers,
) {
  require change.before.get(id) is some(own) and own.restrictions.ask_first.has(purpose)
  require decisions.get(id) is not some(:granted_before)
  require id != change.giver or change.giver_stays

  claim change.custodians()[id].restrictions.ask_first.has(purpose)
  claim change.decisions(purpose, decisions, covers).get(id) is not some(:granted_before)
  claim if change.custodians()[id].consent(
    purpose,
    change.decisions(purpose, decisions, covers).get(id),
    change.covers(covers).by(id),
  ) is :allowed {
    decisions.get(id) is some(:approved) or covers.on_item.get(id)?.decision is some(:approved)
  }
}

// Every term that a user would have been shown before a transfer is still shown after it.
pub proof fn keeps_every_term(change: Succession, id: Int, term: Text) {
  require change.before.get(id) is some(custodian) and custodian.terms().has(term)

  claim change.custodians()[if id == change.giver { change.recipient } else { id }]
    .terms()
    .has(term)
}

// Whether a standing decision would have held this use back, but for its custodian's approval.
spec fn was_excepted(cover: Cover) -> Bool {
  cover.on_item?.decision is some(:not_granted_before)
    or cover.on_record?.decision is some(:not_granted_before)
    or (cover.on_item is some(own) and own.until is some(end) and end <= cover.now)
    or (cover.carried_until is some(end) and end <= cover.now)
}

// A use that was allowed goes on exactly if the new custodian's own conditions allow its purpose,
// and no standing decision that it inherits holds the use back.
pub proof fn reopens_permissions(
  change: Succession,
  purpose: Purpose,
  decisions: Decisions,
  covers: Covers,
) {
  require not change.before.has(change.recipient)
  require consent.joint(change.before, purpose, decisions, covers) is :allowed

  claim consent.joint(
    change.custodians(),
    purpose,
    change.decisions(purpose, decisions, covers),
    change.covers(covers),
  )
    == if change.recipient_conditions.refused.has(purpose) {
      :refused
    } else if change.recipient_conditions.allowed.has(purpose)
        and not was_excepted(covers.by(change.giver)) {
          :allowed
        } else {
          :awaiting
        }

  after = change.custodians()
  decided = change.decisions(purpose, decisions, covers)
  covered = change.covers(covers)
  prove decided.get(change.recipient) is some(:granted_before)
  prove after[change.recipient].conditions == change.recipient_conditions
  prove every id, custodian in after {
    id == change.recipient
      or custodian.consent(purpose, decided.get(id), covered.by(id)) is :allowed
  } by {
    if id != change.recipient {
      prove change.before.get(id) == some(custodian)
        and decided.get(id) == decisions.get(id)
        and covered.by(id) == covers.by(id)
    }
  }
}
