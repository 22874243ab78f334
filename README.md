# Returning Records to Communities

An HTTP service, on Postgres, that transfers collections from institutions to the communities that they concern. SPEC.md is the brief. NOTES.md has the detailed rules.

A custodian names the communities that each record concerns, and offers each community its part of a collection. When a community accepts, the service divides the collection, moves the records with their transcripts and descriptions, and lists the existing uses that need a new decision. A record that concerns several communities is held jointly, and a contested one stays where it is.

A custodian answers each use, or makes a *standing decision* about all of one user's uses of a collection for a purpose. An approval may have an end, and a refusal also covers the records' transcripts and descriptions, wherever they're kept. A transfer passes on refusals and ends, but never an approval.

A custodian can file an item in another collection, if it holds both alone. The item then goes by that collection's restrictions and standing decisions. Its uses keep their decisions, but an inherited one is paused by an `ask_first` that the custodian sent there. They also keep any end that covered them. That moves when the approval that it came from gets a new end, and stays when a refusal replaces the approval.

## Running it

    stet build
    export ADMIN_TOKEN=$(openssl rand -hex 16)    # the governance group's token
    kit/bin/with-database tmp/main &

That serves http://127.0.0.1:8080 on a development database, and needs Postgres 14 or later to be installed. For production, build with `stet release`, and set `DATABASE_URL`, `ADMIN_TOKEN`, `HOST`, `PORT` and `HOSTS` (the names that it answers to).

**Stop every copy before you upgrade,** and only then start the new build. A copy that's left running goes on by its own rules, and doesn't see what the newer one has closed, so it can give out closed content. For example, one from before filing came in serves a filed item's use past its `until`. An older build may refuse to start on an upgraded database, but nothing stops one that's already running, or warns of it.

After loading items straight into the database, run `analyze`. Until Postgres has done that, an acceptance that reaches hundreds of new collections is slow.

Once the service is ready, this returns a recording to an iwi:

    api() { curl -s -X "$2" "127.0.0.1:8080$3" -H "Authorization: Bearer $1" ${4:+--json "$4"}; echo; }
    api $ADMIN_TOKEN POST /parties '{"name":"Sound Archive","kind":"institution"}'
    api $ADMIN_TOKEN POST /parties '{"name":"Te Iwi","kind":"community"}'
    api $ADMIN_TOKEN POST /parties '{"name":"Tom","kind":"user"}'
    archive=$(api $ADMIN_TOKEN POST /parties/1/token | jq -r .token)
    iwi=$(api $ADMIN_TOKEN POST /parties/2/token | jq -r .token)
    tom=$(api $ADMIN_TOKEN POST /parties/3/token | jq -r .token)

    api $archive POST /collections '{"title":"Field recordings"}'
    item=$(api $archive POST /collections/1/items '{"kind":"recording","title":"Waiata","content":"Reel 7"}' | jq -r .id)
    api $archive POST /items/$item/permissions '{"user_id":3,"purpose":"research","note":"By letter, 1998"}'
    api $archive PUT /items/$item/concerns '{"community_ids":[2]}'
    api $archive POST /collections/1/transfers '{"recipient_id":2}'

    api $iwi PUT /conditions '{"allowed":["teaching"],"refused":["commercial"],"terms":["Name the iwi."]}'
    api $iwi POST /transfers/1/accept    # One use needs a new decision,
    api $tom GET /uses/1/content         # so Tom is refused
    api $iwi GET '/uses?awaiting=true'
    api $iwi PUT /uses/1/decision '{"decision":"approved"}'
    api $tom GET /uses/1/content         # until the iwi approves.

## Routes

Each takes a bearer token. A list returns `items`, and a `next` to pass as `?after=`. A write that's repeated with the same `idempotency-key` header is done once, except that each call for a token makes a new one.

| Route | Who | What |
|-|-|-|
| `POST /parties` | Governance | `name`, and `kind`: institution, community or user |
| `POST /parties/:id/token` | Governance | Issues a token, and ends the last one |
| `GET /parties`, `GET /parties/:id/conditions` | Anyone signed in | Who takes part, and on what conditions |
| `PUT /conditions` | Institution, community | `allowed` and `refused` purposes, and `terms` |
| `POST /collections` | Institution, community | `title` |
| `GET /collections`, `GET /collections/:id` | Custodian | What it holds, and with whom |
| `GET`, `PUT /collections/:id/restrictions` | Custodian | `ask_first` purposes and `extra_terms`, on top of its conditions. One that's left out stays as it is. Sending `ask_first` pauses inherited uses too |
| `POST /collections/:id/items` | Sole custodian | `kind`, `title`, `content`, and for a transcript or description, `source_id` |
| `GET /items`, `GET /items/:id` | Custodian | Filters: `collection_id`, `source_id` |
| `PUT /items/:id/collection` | Sole custodian | Files the item in `collection_id`, which it has to hold alone too |
| `GET`, `PUT /items/:id/concerns` | Custodian | `community_ids` |
| `GET /records-about-us` | Community | The records that a custodian says concern it |
| `POST /items/:id/claims` | Community | `is_sole`, `statement` |
| `GET /claims` | Those involved | Filters: `record_id`, `awaiting=true`. Only custodians and those they name see another's `statement` |
| `DELETE /claims/:id` | Claimant | Withdraws it |
| `POST /collections/:id/transfers` | Custodian | Offers `recipient_id` the records that name it |
| `GET /transfers`, `GET /transfers/:id` | Giver, recipient | Filter: `awaiting=true` |
| `GET /transfers/:id/items` | Giver, recipient | What accepting would do, or did, with each item |
| `GET /transfers/:id/uses` | Giver, recipient | Which uses went on, stopped or needed a decision |
| `POST /transfers/:id/accept`, `/decline` | Recipient | Answers the offer |
| `POST /transfers/:id/withdraw` | Giver | Takes it back |
| `POST /items/:id/uses` | Any party | Asks for a use: `purpose`, `note` |
| `POST /items/:id/permissions` | Custodian | Enters one that it gave earlier: `user_id`, `purpose`, `note` |
| `GET /uses`, `GET /uses/:id` | Custodian, user | Filters: `item_id`, `user_id`, `awaiting=true` |
| `PUT /uses/:id/decision` | Custodian | `decision`: approved or refused. Refusing a withdrawn use refuses the user's latest request |
| `GET /uses/:id/content` | User | The item and its terms, while the use is allowed |
| `DELETE /uses/:id` | User | Withdraws it |
| `PUT /collections/:id/standing-decisions` | Custodian | `user_id`, `purpose`, `decision` and an optional `reason`. An approval may have `until`, and `reopen` to open what's `not_granted_before`. It replaces the caller's earlier one |
| `GET /collections/:id/standing-decisions` | Custodian | Every custodian's, with `party_id` and `decided_at` |
| `DELETE /standing-decisions/:id` | Custodian | Removes its own |

- **Kinds of item:** a recording, document or image is a *record*. A transcript or description belongs to one.
- **Purposes:** cultural, research, teaching, exhibition, publication, commercial, ai_training.
- **Outcomes of an offered item:** `handed_over`, or `shared` if the giver stays too. It's held back if it's `contested`, `not_agreed` by another custodian, `changed_since_offer`, `no_longer_held` by the giver, or `already_held`.

## What's proved, and what's only tested

The proofs cover the rules, and parts of the code that calls them. They can't see what a statement does in Postgres. So wherever a rule below depends on rows being found or saved, that part is only tested.

An *inherited grant* is a use that's marked `granted_before`, because the giver allowed it at a transfer. A *carried* `until` is one that a use kept when its item was filed elsewhere.

**Proved, of uses:**
- A use that hasn't been withdrawn is allowed exactly when every custodian consents.
- A custodian doesn't consent while it refuses the use. It only consents by its own approval, of the use or a standing one, or to a purpose that its own conditions allow.
- A user only gets an item's content through its own use of that item, and only while that's allowed. The content comes with every custodian's terms.

That the lists of uses show the same status is only tested.

**Proved, of standing decisions:**
- No use is allowed while a custodian has a standing refusal of that user and purpose, in the collection that the item or its record is in now.
- Once a custodian's `until` has come, a use that it covers is only allowed if that custodian has approved that very use.
- Until then, a standing approval leaves nothing awaiting its custodian, except a use that's `not_granted_before` or past a carried `until`.
- What's `not_granted_before` only opens by an approval of that very use, or a standing one with `reopen`.
- On what a transfer moves, the recipient is left with no standing approval, and keeps its own refusals. Where the giver refused a user, the recipient refuses too or has `not_granted_before`. Where either set an end, the recipient has one of those, or an end that's no later. Other custodians' decisions are unchanged, and a giver that leaves has none.
- A transfer doesn't let a use outlast an `until`, unless the custodian that set it had approved that very use. If that custodian leaves, it takes the recipient's earlier approval instead.

Reading the clock is only tested. So are the routes that make, list and remove standing decisions, their 409s, and which `reason` is kept.

**Proved, of `ask_first`:**
- Sending it always goes on to drop the sender's inherited grants, for that collection and those purposes. Leaving it out drops none.
- With no inherited grant, only the custodian's own approval, of the use or a standing one, counts for a purpose in its list. No transfer that it stays through gives it such a grant, or takes the purpose out.
- Dropping a grant never opens a use. While the purpose is in the list, the use awaits the custodian, unless it's refused or has a standing approval. Otherwise it stands as it did.

**Proved, of filing an item elsewhere:**
- An item only goes to the collection that was named, and only if the caller holds both that and the item alone. A request that succeeds has made the move, unless the item was there already.
- Each move goes on to carry the item's `until`s. It also drops the item's inherited grants for purposes in an `ask_first` that the custodian sent for the new collection. A transfer never makes an inherited list count as sent.
- While a use has a carried `until` that has come, it's only allowed if every custodian has approved that very use. After a transfer, that takes the recipient's earlier approval.
- An acceptance always takes the step that stops the giver from lifting the carried `until`s of what moves.

Which `until`s are carried, and when one is moved or lifted, are only tested. So is that the item's refusals, other decisions, concerns, claims and offers come with it.

Filing can open a use, since it leaves behind the old collection's standing refusals, `ask_first` and inherited terms.

**Proved, of what a transfer does to custodians and uses:**
- A transfer opens no use that was closed. Nor does it open a request that hasn't been made yet, or one that's withdrawn and made again. That last assumes that asking again keeps just `refused` and `not_granted_before`, which is only tested.
- An existing use that the giver didn't allow stays closed until the recipient approves it, even if the recipient's conditions later allow the purpose.
- Each purpose that the giver didn't allow without asking goes in the recipient's `ask_first` for that collection, and the giver's terms go in its `extra_terms`. No term is lost in the transfer.
- When a new custodian comes, an allowed use goes on, waits or stops according to that custodian's conditions. It also waits under an inherited `not_granted_before`, or an `until` that has come.
- A transfer adds only its recipient, and removes at most its giver.

**Proved, of the rule for where a record goes:**
- It's neither handed over nor shared while a claimant is neither named by the giver nor a custodian.
- With a sole claim, it only goes to that claimant, and only if no other community claims it or is named by the giver.
- The giver doesn't leave until every other claimant holds the record. No new custodian joins unless all the present ones name it.
- If they all do, the record is as it was offered and no claim stands in the way, it does move.

Applying that rule to an offer is only tested: gathering each record's custodians, names and claims, telling whether it has changed, and giving a transcript its record's outcome.

**Proved, of an acceptance:**
- Only the recipient of an open offer moves anything. It sets out to move every item whose outcome is `handed_over` or `shared`, and no other.
- The custodians, decisions and standing decisions that it saves for each part of a collection are exactly those that the rules above give. Uses are judged by the standing decisions from before any part moved.

Dividing a collection so that its other items stay behind is only tested, though the database refuses a custodian that hasn't accepted an item. Picking out the standing decisions and carried `until` for each use is only tested too, and so is the transfer's report of which uses need a decision.

**Checked at every acceptance,** by reading the rows back before the commit: the recipient holds each item that moved, and the giver has left just those that were handed over. Each live use of them is in the transfer's report, and none still has the decision of a giver that has left.

**Checked by the database at every commit:** every collection, and so every item, has a custodian. Each custodian of an item either added it or accepted a transfer of it. A transcript or description has the same custodians as its record. Only a collection's custodians have standing decisions there.

**Only tested:**
- **Who sees what.** One test tries every route as a stranger. Four play a scene twice, with different secrets, among them a claim's statement and a standing decision's reason, and compare every reply to a user, a claimant, a named community, the recipient of a withdrawn offer and a giver that has left. They allow for three things that NOTES.md describes: ids that count up, what a user can tell from a standing decision about it, and what a past giver keeps or can learn by asking for a use. They don't compare how long a reply takes.
- **What awaits a custodian.** The list of uses is compared with the rule of consent in each of its cases, under every pair of standing decisions on an item and its record, with and without a carried `until`. Its pages have each use once, however many others lie between.
- **How long things take.** Scripts time an acceptance of 40,000 records after a small trial, and what awaits a custodian of 250,000, or one that has just accepted 60,000. Another times an offer, its acceptance and each party's pages of uses after different transfers, with Postgres's statistics from different moments. The gate tries three such histories, and slow/every_history.py tries 40.
- **Writes that overlap.** The proofs go by the rows that an acceptance loaded, and locks keep those from changing before it commits. A script holds an acceptance at its commit and sends each kind of write. One that's answered meanwhile has to be honoured, and a stranger's mustn't make it start again. It also overlaps a refusal with asking again, a standing refusal with a request, `ask_first` with decisions on the uses that it pauses, and filing with `ask_first` and with changes to an `until`.
- **Refusals.** Refusing a withdrawn use reaches the user's latest, and asking again doesn't shake that off.
- **Stricter standing decisions.** In the random histories, no use opens or lasts longer when an approval is replaced with a refusal or an earlier end, wherever its item is filed.
- **How collections are divided,** which part keeps the id, and that a restriction which is left out stays as it is.

The tests include random histories, with restrictions, terms, standing decisions, filing, and offers that overlap or go stale. There are also races, crashes during an acceptance, and transfers of 10,000 and 30,000 items through the built program, the first with 2,000 standing decisions and the second while others are writing. Run by hand, accepting 150,000 items took 40 seconds, and so did 100,000 items with 100,000 standing decisions. Accepting 100,000 records took 22 seconds, with a trial before it or without. Finding that none of a custodian's uses awaits it took half a second for 60,000, four seconds for 400,000 of as many items, and five for a million of 20,000 items. Pausing 300,000 uses took two seconds, and so did filing an item with 100,000 uses that each had an `until`. Accepting 300,000 items needs more temporary space than the tests' Postgres allows.
