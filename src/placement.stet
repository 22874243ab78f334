// Where one record goes when a community accepts an offer of it. These rules are pure.
import json { Json }
import sql { Row }

pub data Claim is Row { community_id: Int, is_sole: Bool }

// The communities that each custodian names, by the custodian's id. One that names none is left
// out.
pub type Names = Map<Int, List<Int>>

// How a record stands at the moment of acceptance.
pub data Standing {
  custodian_ids: List<Int>,
  names: Names,
  claims: List<Claim>,
  is_as_offered: Bool,  // The giver names the same communities, and it has no new related item.
}

pub table Outcome     | moves: Bool {
  handed_over         | true   // The recipient holds it, and the giver no longer does.
  shared              | true   // The recipient holds it, and so does the giver.
  no_longer_held      | false  // The giver has since given it away.
  changed_since_offer | false
  contested           | false  // Moving it would decide against someone's claim.
  not_agreed          | false  // Another custodian doesn't name the recipient.
  already_held        | false  // The recipient holds it, and the giver has to stay.
}

pub Outcome is Json
pub Outcome is Row

fn Standing.is_named(self, custodian: Int, community: Int) -> Bool {
  @names.get(custodian) is some(named) and named.has(community)
}

// A claim stops a transfer that would pass its claimant over, or that has a rival to a sole
// claimant.
fn Standing.is_contested(self, named: [Int]) -> Bool {
  @claims.any(each => {
    claimant = each.community_id
    has_rival =
      named.any(id => id != claimant) or @claims.any(other => other.community_id != claimant)
    (each.is_sole and has_rival) or not (named.has(claimant) or @custodian_ids.has(claimant))
  })
}

pub fn Standing.outcome(self, giver: Int, recipient: Int) -> Outcome {
  // Nobody gives what it doesn't hold, or receives more than it was offered.
  claim if result.moves { @custodian_ids.has(giver) and @is_as_offered }

  // Nobody gets a fellow custodian that it hasn't named.
  claim if result.moves and not @custodian_ids.has(recipient) {
    every id in @custodian_ids { @names.get(id) is some(named) and named.has(recipient) }
  }

  // Nothing moves while two claims compete, or to anyone but a sole claimant.
  claim every one in @claims {
    if one.is_sole and result.moves {
      one.community_id == recipient and every other in @claims { other.community_id == recipient }
    }
  }

  // A record is neither handed over nor shared past a claimant that the giver doesn't name and that
  // doesn't hold it.
  claim every each in @claims {
    if result.moves {
      @custodian_ids.has(each.community_id)
        or (@names.get(giver) is some(named) and named.has(each.community_id))
    }
  }

  // Nor while a sole claimant has a rival that hasn't claimed it, but that the giver names.
  claim every one in @claims {
    if one.is_sole and result.moves {
      @names.get(giver) is some(named) and every id in named { id == one.community_id }
    }
  }

  // The giver only leaves once every other claimant holds the record, as does everyone it names.
  claim if result is :handed_over {
    every each in @claims {
      each.community_id == recipient or @custodian_ids.has(each.community_id)
    }
  }

  claim if result is :handed_over and @names.get(giver) is some(named) {
    every id in named { id != giver and (id == recipient or @custodian_ids.has(id)) }
  }

  // An unclaimed record that concerns one community does go to it.
  claim if @custodian_ids == [giver] and @names.get(giver) is some(named) and named == [recipient] {
    if giver != recipient and @is_as_offered and @claims.is_empty() { result is :handed_over }
  }

  // Nor is a record held back from a new custodian that everyone agrees on, by claims that the
  // transfer honours.
  claim if @is_as_offered and @custodian_ids.has(giver) and not @custodian_ids.has(recipient) {
    if @names.get(giver) is some(named) {
      spec is_agreed = every id in @custodian_ids {
        @names.get(id) is some(own) and own.has(recipient)
      }

      spec is_shared = every each in @claims {
        not each.is_sole and (named.has(each.community_id) or @custodian_ids.has(each.community_id))
      }

      spec is_unrivalled = named == [recipient]
        and every each in @claims { each.community_id == recipient }
      if is_agreed and (is_shared or is_unrivalled) { result.moves }
    }
  }

  // Both parties are shown an open offer's outcomes. They tell a giver that has left nothing, and
  // only tell of a claim to a community that's named, and so may see it.
  claim (result is :no_longer_held) == not @custodian_ids.has(giver)
  claim if result is :contested { @names.get(giver) is some(named) and named.has(recipient) }

  if not @custodian_ids.has(giver) { return :no_longer_held }

  named = @names.get(giver) else return :changed_since_offer
  if not (@is_as_offered and named.has(recipient)) { return :changed_since_offer }
  if @is_contested(named) { return :contested }

  is_new = not @custodian_ids.has(recipient)
  if is_new and not @custodian_ids.all(id => @is_named(id, recipient)) { return :not_agreed }

  // The giver keeps the place of each community that's still to accept, and its own if it names
  // itself.
  giver_stays = named.any(id => id == giver or not (id == recipient or @custodian_ids.has(id)))
  if not giver_stays { :handed_over } else if is_new { :shared } else { :already_held }
}
