# Notes

## Open questions
None.

## Rules that must always hold
1. Every item always has at least one custodian.
2. Nobody becomes a custodian of an item without accepting it.
3. An item is available only for a use that every one of its custodians allows.
4. A transfer never widens access: what was closed to someone before it is closed to them after it, even if they haven't asked for it yet.
5. The service never settles competing claims. The record stays where it is until people agree.
6. A transcript or a description always has the same custodians as its record.
7. Custodians see everything held in their name, who is using it and what awaits them. Strangers see none of it.
8. Once a custodian has refused a user an item for a purpose, no withdrawing or asking again opens it, even when those requests overlap the refusal.
9. While a purpose is in an `ask_first` that a custodian sent for a collection, only its own approval, of the use or a standing one, counts as its consent to that purpose there.
10. A community that neither holds a record nor is named for it learns nothing of what another's statement says.
11. While a custodian has a standing refusal, that user opens nothing that it covers for that purpose, however they ask.
12. After an `until`, a use that it covered opens only if a custodian has approved that very use, or has removed that decision or replaced it with an approval. No transfer changes that.
13. Only custodians ever see a standing decision's `reason`.
14. Filing an item in another collection never changes who holds it.
15. A custodian's refusal of one particular use goes with the item, wherever it's filed.
16. Replacing a standing approval with a refusal, or only bringing its end forward, never opens any use or lets one last longer, wherever its item is filed.
17. The time that an acceptance or a page of uses takes grows about in step with what's held, whatever transfers came before and however recently.

## Other rules
**Parties**
- Each party has one token, which the governance group issues. The group is trusted not to use it: it could issue a new one and act as the party, though the party's own token would then stop working.
- Nothing limits how much a party stores, or how many requests it adds to a custodian's list.
- Uses, claims, transfers, collections and standing decisions are numbered in order across the whole service. So a party can tell how many others were made between its own, though not by whom or of what.

**Items**
- Whoever adds an item is its first custodian. An item can be filed in another collection, but can't be edited or deleted.
- There's no public catalogue. An item's id is random, and any party that has been told it can ask for a use, or if it's a community, make a claim.
- Joint custodians can't add a transcript or description, since the others would become its custodians without accepting it.
- An item's content is text: the item itself, or where the original is kept. A request that adds one may have 2 MB.
- Every custodian can read an item's content. A community that it concerns, or that it's offered to, sees its title and kind, but not its content.
- A transcript or description may be in another collection than its record. Concerns and claims go on the record, but each item needs its own use.

**Filing an item in another collection**
- The caller has to hold both the item and the collection (404), and hold both alone (409 `held_jointly`). After that, naming the collection that the item is in changes nothing.
- Only that item moves, so a record's transcripts and descriptions stay where they are. A collection that's left empty stays too, with its restrictions and standing decisions.
- The item keeps its id, `added_at`, uses, decisions, concerns and claims, and its place in an open offer. It goes by the new collection's restrictions and standing decisions in place of the old one's, so it leaves behind inherited terms and standing refusals too.
- Its `granted_before` uses are paused if their purpose is in an `ask_first` that the custodian sent for the new collection. They go on past one that it only inherited. Filing the item back doesn't restore the grant.
- Older versions didn't record which lists were sent. A purpose in one of their lists counts as sent, unless that collection still had a `granted_before` use for it at the upgrade.
- Each use that the item has, even a withdrawn one, keeps the `until` that covered it, and so does asking for it again. That holds for an end that's still to come, and under a standing approval in the new collection. It's shown in each custodian's answer, and the earliest counts. The old collection's approval is left behind, and so is its `until` for anyone who hadn't asked.
- That `until` follows the decision that it came from, on withdrawn uses too. An approval with an `until` makes that the use's end, whether it's earlier, later or the same. A refusal leaves the end as it was, and doesn't itself reach the filed item. Removing the decision, or an approval with no end, lifts it.
- Once the item or that decision's collection has left in a transfer, or the item has been shared, none of those changes the end, and only approving the use opens it after that.

**Uses**
- A purpose that a custodian's conditions neither allow nor refuse needs its decision, on the use or a standing one. So does one in the collection's `ask_first`. A new party allows nothing without being asked.
- A custodian can change a decision at any time, but can't approve a withdrawn use (409). Conditions that refuse a purpose override its own approvals for as long as they do.
- A custodian can refuse any use of its item, even a withdrawn one. That counts as refusing the user's latest use of the item for that purpose: a live one is refused at once, and after a withdrawn one the next request begins refused. The reply has the id and status of the use that was named. The custodian lifts the refusal by approving the live use.
- A use has no end date of its own, and a party has one at a time for each item and purpose. Asking again after withdrawing loses the approvals and keeps the refusals.
- Terms are shown with the content, and aren't enforced.
- A user sees each custodian's answer, but not the item's title until it's opened.

**Restrictions**
- Either `ask_first` or `extra_terms` may be left out or null, and then stays as it is. Sending neither gets 400.
- Sending `ask_first` turns each of the sender's `granted_before` uses in that collection, whose purpose is in the list, into a request that it hasn't answered. That holds even if it had inherited the purpose in its list. The use awaits it until it decides, or takes the purpose out again. Leaving `ask_first` out pauses nothing.
- An `ask_first` that was sent before rule 9 came in pauses nothing until it's sent again.

**Standing decisions**
- A custodian has at most one for each collection, user and purpose. It covers that user's uses of the collection's items for that purpose, including later requests and items. A `refused` or a `not_granted_before` also covers its records' transcripts and descriptions in other collections. The user still asks for each item.
- A custodian's consent to a use is the first of these that fits, going by its own standing decisions that cover the use:
  1. `refused`, if its conditions refuse the purpose, or it has refused the use, or has a standing refusal.
  2. `allowed`, if it has approved that very use.
  3. `awaiting`, once an `until` has come, even if its conditions allow the purpose.
  4. `awaiting`, if the use or a standing decision is `not_granted_before`, unless it has a standing approval with `reopen`.
  5. `allowed`, if it has a standing approval.
  6. Otherwise, what its conditions, its restrictions and an inherited grant say.
- An `until` goes by the database's clock. A decision whose `until` has come stays until it's replaced or removed, and each use that it covers shows the `until` in that custodian's answer.
- An unknown user, an `until` that has come, or `until` or `reopen` on a refusal gets 400, even if `reopen` is false. A null counts as left out. Approving a purpose that the caller's conditions refuse gets 409 `against_conditions`.
- Replacing a decision keeps its id and nothing else, so an `until` or a `reason` that's left out is gone.
- Under its own standing refusal, a custodian that approves a use or enters a permission gets 409 `against_standing_decision`, ahead of any other 409.
- A user isn't shown a standing decision, but can tell from its answers which of the items that it asks for are covered, and so that they're kept together.
- Any party can be the user. A refusal doesn't stop a fellow custodian from reading what it holds.

**Transfers**
- Only a community can receive a transfer. It has the records that named the community when the offer was made.
- A record is held back if the giver has since changed whom it names, or added a transcript or description. The rest still moves, and what's held back needs a new offer. If nothing can move, the acceptance is refused and the offer stays open.
- While an acceptance runs, a write to its records, their collections, or either party's conditions or token waits, and then counts as coming after it. So a giver's late refusal doesn't reach what has left. After five seconds the write gets 503, and can be sent again.
- While the database checks its rules at the end of an acceptance, nobody can add a collection, add or file an item, or make or answer an offer. With 300,000 items, some of those writes get 503.
- A collection that moves whole keeps its id. Otherwise the part that stays keeps it, and each part that moves becomes a new collection with the same title, and has `divided_from`.
- If all of a collection's items move, some handed over and some shared, the shared part keeps the id and gets no `divided_from`. A transfer never leaves an empty collection behind.
- The giver stays a custodian while it names itself, or a community that doesn't hold the record yet. Once it leaves, it no longer sees the item or its uses. It keeps its transfer's two lists as they stood at the acceptance, with the items' ids, titles and outcomes, and how each use stood.
- The first community to accept a shared record is a custodian at once. If it stops naming another, that one can't join, which is a disagreement for people to settle. Meanwhile the giver stays, and can refuse uses.
- A new custodian begins by naming the communities that the giver named, and so names itself. To give the record away later, it has to stop naming itself.
- The recipient inherits the giver's terms, and has to be asked about each purpose that the giver didn't allow without asking. It can lift both by setting the collection's restrictions.
- A use that the giver allowed at the acceptance is marked `granted_before`, and goes on while the recipient's conditions allow its purpose, whatever it inherited in `ask_first`, unless a standing decision holds it back. One that the giver had refused, even after it was withdrawn, or hadn't answered, or whose `until` had come, is marked `not_granted_before`, and awaits the recipient's decision.
- When a collection is divided, each custodian keeps its standing decisions on every part that it still holds. Those on a new part have new ids. A giver that leaves a part has none there.
- On each part that moves, the recipient inherits the giver's standing decisions, with their `reason`, `until` and `decided_at`. A refusal becomes `not_granted_before`. An approval becomes `granted_before`, which approves and reopens nothing, but keeps the end. Those two pass on unchanged.
- If the recipient already held the part, its own standing approvals there become `granted_before` too. Of two for one user and purpose it keeps the stricter: `refused`, then `not_granted_before`, then the earlier end, then its own. The other's `until` is gone, so removing the one that it kept counts as removing both.
- A use that the recipient had already approved itself stays open past the `until` of a giver that has left.
- The recipient of a withdrawn offer no longer sees its items, but keeps the collection's title. One that declined an offer still sees the items' titles too.

**Claims**
- A claim holds a record back if its claimant is neither named by the giver nor a custodian. A sole claim also does so if any other community claims the record or is named by the giver.
- Nobody overrules a claim, not even the governance group, and a claim pauses no use. One that's never withdrawn or recognised keeps a record where it is for good. A withdrawn claim leaves no trace.
- A claim is seen by the record's custodians, the communities that they name at present, and its claimants. A claimant that's neither of the first two sees the other claims with no `statement`.
- A claim awaits the other custodians until its claimant holds the record, and a sole one for as long as it stands.
