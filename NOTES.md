# Notes

## Open questions
The spec is a brief, so these are decisions that the owner may want to change.

- **Who may act for a community?** Each party has one token, which the governance group issues. The group is trusted not to use it: it could issue a new one and act as the party, though the party's own token would then stop working.
- **Should a custodian be able to refuse a withdrawn use?** It can't. So where its conditions allow a purpose, a user who asks, reads and withdraws each time can't be singled out, and the custodian has to put the purpose in `ask_first` for everyone. The alternative is that refusing any of a user's earlier requests also stops the next.
- **Should `ask_first` pause an inherited use?** It doesn't. If the community's conditions allow the purpose, a use that the giver approved goes on and never awaits it, even after it sets `ask_first` itself. It has to refuse each one, and it can't see them before it accepts.
- **What if one community accepts a shared record and another hasn't?** The first becomes a custodian at once, and the giver stays beside it until the others have accepted too. The first can then keep another out by no longer naming it. The service treats that as a disagreement, and leaves the record with the two who hold it. They go on approving uses without the other, even if it has a claim.
- **Can a claim be overruled?** No, not even by the governance group. A claim that is never withdrawn or recognised keeps a record where it is for good, and any community that knows the record's id can make one.
- **Should making a claim reveal the others?** It does. A community can claim a record, read its rivals' statements and withdraw, and the custodians are left no trace of that. The alternatives are to keep withdrawn claims, or to show statements only to custodians.
- **Should a claim pause a record's uses?** It doesn't. The present custodians go on deciding.
- **How do people find items?** There's no public catalogue, since a title can be sensitive. An item's id is random, and any party that has been told it can ask for a use, or if it's a community, make a claim.
- **Should joint custodians be able to add a transcript?** They can't, since the others would become its custodians without accepting it.
- **Should ids hide how busy the service is?** Uses, claims, transfers and collections are numbered in order across the whole service. So a party can tell from its own ids how many others were made in between, though not by whom or of what.
- **What may a giver keep once it has left?** It still has its transfer's two lists, as they stood at the acceptance: the items' ids, titles and outcomes, and how each use stood. It learns nothing later, unless it uses an id as any party may, by asking for a use or making a claim.
- **Can an offer to the wrong community be taken back?** Not wholly. That community keeps the collection's title. If it declines before the giver withdraws, it keeps the items' titles too.
- **Should there be limits on what a party stores?** There are none. One user added 1,000 withdrawn requests to a custodian's list in four seconds. Inherited terms can also outgrow the 64 KiB that a request may have, and the community then can't change `ask_first` without dropping some.
- **May a very large transfer hold up others?** While the database checks its rules at the end, nobody can add a collection or an item, or make or answer an offer. With 300,000 items that's long enough for some of those writes to get 503. Uses, claims, decisions and reading go on. Avoiding it would mean giving up two of the database's rules.

## Rules that must always hold
1. Every item always has at least one custodian.
2. Nobody becomes a custodian of an item without accepting it.
3. An item is available only for a use that every one of its custodians allows.
4. A transfer never widens access: what was closed to someone before it is closed to them after it.
5. The service never settles competing claims. The record stays where it is until people agree.
6. A transcript or a description always has the same custodians as its record.
7. Custodians see everything held in their name, who is using it and what awaits them. Strangers see none of it.

## Other rules
**Items**
- Whoever adds an item is its first custodian. An item can't be edited or deleted.
- An item's content is text: the item itself, or where the original is kept. A request that adds one may have 2 MB.
- Every custodian can read an item's content. A community that it concerns, or that it's offered to, sees its title and kind, but not its content.
- A transcript or description may be in another collection than its record. Concerns and claims go on the record, but each item needs its own use.

**Uses**
- A purpose that a custodian's conditions neither allow nor refuse needs its decision. So does one in the collection's `ask_first`. A new party allows nothing without being asked.
- A custodian can change a decision at any time until the use is withdrawn. Conditions that refuse a purpose override its own approvals for as long as they do.
- A use has no end date, and a party has one at a time for each item and purpose. Asking again after withdrawing loses the approvals and keeps the refusals.
- Terms are shown with the content, and aren't enforced.
- A user sees each custodian's answer, but not the item's title until it's opened.

**Transfers**
- Only a community can receive a transfer. It has the records that named the community when the offer was made.
- A record is held back if the giver has since changed whom it names, or added a transcript or description. The rest still moves, and what's held back needs a new offer. If nothing can move, the acceptance is refused and the offer stays open.
- While an acceptance runs, a write to its records, their collections, or either party's conditions or token waits, and then counts as coming after it. So a giver's late refusal doesn't reach what has left. After five seconds the write gets 503, and can be sent again.
- A collection that moves whole keeps its id. Otherwise the part that stays keeps it, and each part that moves becomes a new collection with the same title, and has `divided_from`.
- If all of a collection's items move, some handed over and some shared, the shared part keeps the id and gets no `divided_from`. A transfer never leaves an empty collection behind.
- The giver stays a custodian while it names itself, or a community that doesn't hold the record yet. Once it leaves, it no longer sees the item or its uses.
- A new custodian begins by naming the communities that the giver named, and so names itself. To give the record away later, it has to stop naming itself.
- The recipient inherits the giver's terms, and has to be asked about each purpose that the giver didn't allow without asking. It can lift both by setting the collection's restrictions.
- A use that the giver allowed is marked `granted_before`, and goes on while the recipient's conditions allow its purpose, whatever `ask_first` has. One that the giver had refused or not answered is marked `not_granted_before`, and awaits the recipient's decision.
- The recipient of a withdrawn offer no longer sees its items. One that declined an offer still sees their titles.

**Claims**
- A claim holds a record back if its claimant is neither named by the giver nor a custodian. A sole claim also does so if any other community claims the record or is named by the giver.
- A claim and its statement are seen by the record's custodians, the communities that they name, and its other claimants.
- A claim awaits the other custodians until its claimant holds the record, and a sole one for as long as it stands.
