const archive = 1
const iwi = 2
const hapu = 3
const marae = 4

// Each custodian names the same communities.
fn held(
  take custodian_ids: List<Int>,
  named: List<Int>,
  take claims: List<Claim> = [],
) -> Standing {
  names = Map.of(custodian_ids, id => (id, copy named))
  Standing { custodian_ids, names, claims, is_as_offered: true }
}

fn sole(community_id: Int) -> Claim { Claim { community_id, is_sole: true } }
fn share(community_id: Int) -> Claim { Claim { community_id, is_sole: false } }

test "the giver stays until every community that it names has accepted" {
  expect held([archive], [iwi]).outcome(archive, iwi) == :handed_over
  expect held([archive], [iwi, hapu]).outcome(archive, iwi) == :shared
  expect held([archive, iwi], [iwi, hapu]).outcome(archive, iwi) == :already_held
  expect held([archive, iwi], [iwi, hapu]).outcome(archive, hapu) == :handed_over
  expect held([iwi], [iwi, hapu]).outcome(iwi, hapu) == :shared
}

test "a claim holds a record back unless the transfer honours it" {
  expect held([archive], [iwi], [sole(iwi)]).outcome(archive, iwi) == :handed_over
  expect held([archive], [iwi, hapu], [share(iwi), share(hapu)]).outcome(archive, iwi) == :shared
  expect held([archive], [iwi], [share(hapu)]).outcome(archive, iwi) == :contested
  expect held([archive], [iwi, hapu], [sole(iwi)]).outcome(archive, iwi) == :contested
  expect held([archive], [iwi, hapu], [sole(hapu)]).outcome(archive, iwi) == :contested
  expect held([archive], [iwi], [sole(iwi), sole(hapu)]).outcome(archive, iwi) == :contested
}

test "a record isn't shared past a claimant either, unless that already holds it" {
  expect held([archive], [iwi, hapu], [share(marae)]).outcome(archive, iwi) == :contested
  expect held([iwi], [iwi, hapu], [share(marae)]).outcome(iwi, hapu) == :contested
  expect held([iwi], [iwi, hapu], [sole(hapu)]).outcome(iwi, hapu) == :contested
  expect held([archive, marae], [iwi], [share(marae)]).outcome(archive, iwi) == :handed_over
}

test "a record stays if its custodians disagree, or the offer is out of date" {
  var standing = held([archive, iwi], [iwi, hapu])
  standing.names[iwi] = [iwi]
  expect standing.outcome(archive, hapu) == :not_agreed
  expect held([hapu], [hapu]).outcome(archive, iwi) == :no_longer_held
  expect held([archive], []).outcome(archive, iwi) == :changed_since_offer
  expect Standing { ..held([archive], [iwi]), is_as_offered: false }.outcome(archive, iwi)
    == :changed_since_offer
}
