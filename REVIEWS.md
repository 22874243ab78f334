# Reviews

## 2027-01-09, after filing came in (c78592d)

Two bugs, both of speed. I found no wrong answer, lost data or panic.

**Tried,** on the built program and Postgres 15:
- Odd terms, ids, times and paging, strangers, and repeats with an `idempotency-key`.
- 17 random histories of 400 steps, checking each filing, each acceptance and the list of awaiting uses, and 46 more with eight callers at once. A few dozen writes met a deadlock, and were answered about a second late. None got a 5xx.
- Killing the server during an acceptance, and filing or adding items during a large offer.
- Offers of up to 100,000 records, and one whose transcripts were in 3,000 collections.

### Bugs

**1. After a small transfer, a large acceptance takes minutes, or fails after ten.**
- Input: on a new database, an archive transfers 100 records to a community. It has a second collection of 100,000 recordings, each naming the community and with one approved use, and one more that names nobody. Postgres's statistics are up to date. The archive offers that collection, and the community accepts at once.
- Right: 200 in about half a minute. The same acceptance took 28 s with no earlier transfer, and README.md gives 40 s for 150,000 items.
- Seen: 503 after 600 s, with nothing moved. Sent again, it took 28 s. With 40,000 records it took 81 s, against 10 s with no earlier transfer.
- Those collections were loaded by SQL, as in test/large_transfer.py, with `vacuum analyze` before the offer. With 40,000 records entered through the API alone, and statistics left to Postgres, it took 64 s. There the offer came just after one of Postgres's rounds of autovacuum, which are a minute apart.

**2. Just after a large acceptance, the recipient's list of awaiting uses can time out.**
- Input: on a new database, load 40,000 recordings as above, with approved research uses, and run `analyze`. A community that allows research accepts them, and at once sends `GET /uses?awaiting=true`.
- Right: an empty list in under a second. Rule 7 says that custodians see what awaits them, and this is when they'd look.
- Seen: 504 after 30 s, in each of three runs. In one of them, a call before that answered in 26 s. After a minute or so it took 0.3 s. With 10,000 records it took 1.9 s.
- I only saw it after an `analyze` by hand, as an operator would run after an import or a restore. It didn't happen when the uses did await the community.

### For the owner to decide

Each is as NOTES.md or the ticket says, but could hurt someone. In each, the iwi's conditions allow research.

1. **Refusing a user can open an item to them.** The iwi approves Tom in collection A with an `until`, and files a recording that he uses in B. The end comes, and he gets 403. The iwi then replaces its decision in A with a *refusal*, and Tom gets the recording's content, with no end. Any replacement does that: an earlier `until`, a later one, or the same one with a new `reason`. His use of a recording that stayed in A was closed each time. Should only a removal, or an approval with no end, lift it?
2. **Filing can open what was closed, and the 204 doesn't say so.** Should the custodian be told, or have to confirm? After a move to a new collection:
   - A use under a standing refusal went from `refused` to `allowed`. So did a use of the record's transcript, which hadn't moved.
   - A use that the giver's conditions had refused, asked for after the transfer, went from `awaiting` to `allowed`. Its content came without the giver's terms.
   - A user whose `until` had come, but who hadn't yet asked for that item, asked and was `allowed`.
3. **Filing an offered record gives the recipient a collection's private notes.** The archive offers a recording, and then files it in another collection. On accepting, the iwi reads that collection's title, and its standing decisions with each `reason`, though the offer showed another title.
4. **One community can hold up a return for good.** An unnamed community that knows a record's id makes a claim with an empty statement, and the acceptance gets 409. Likewise, the first to accept a shared record can stop naming the second, whose acceptance then gets 409. Both follow from rule 5.

NOTES.md's first open question also stands: an `until` that a use brought with it closed the use under a standing approval with `reopen` in its new collection.

## 2027-01-09, a second look at the same code (87867e6)

One more bug, also of speed. I found no wrong answer, lost data or panic. I didn't try the two bugs above again.

**Tried,** on the built program and Postgres 15, where the first review didn't look:
- The lists of items, uses and claims in a settled service of 400,000 items, as a large custodian, a small one and a user.
- Accepting 2,000,000 uses (73 s), 12 communities sharing one collection, and 24 accepting at once.
- Returning 20,000 records and their transcripts to 30 communities, with one to four named for each. Every item ended with the right custodians.
- Upgrading from two older builds (d2a07f3 and 0c103d7), and a dump and restore. The replies were the same afterward, and the older builds refused to start again.
- Two copies of the server, with the database's connections cut during an acceptance, and its `idempotency-key` then sent to both. It was done once.
- Paging through ties, and as both user and custodian. Misspelt and repeated fields, NUL in text, and the gaps that NOTES.md names.

### Bugs

**1. A custodian of 250,000 items can't list the uses that await it.**
- Input: an archive has 250,000 recordings in one collection, loaded by SQL as in test/large_transfer.py. Tom asks for 5,000 of them, and the archive gives him a standing approval. After `vacuum analyze`, the archive sends `GET /uses?awaiting=true`.
- Right: an empty list in about a second. With 200,000 recordings and the same uses, it took 0.2 s. SPEC.md says that custodians see which requests await them, and no limit on their items is given.
- Seen: 504 after 30 s. With 300,000 recordings it was the same, and still was over a minute later, after a restart, with `limit=1` and with `user_id`. So unlike bug 2 above, it needs no transfer and doesn't pass.
- With 300,000 recordings and just 1,000 uses, all awaiting, the first page took 24 s. With 400,000 recordings in 50 collections and a use of each, a plain `GET /uses` took up to 16 s.
- Postgres had its default `work_mem`. Smaller parties' lists in the same database stayed fast.

### For the owner to decide

Each follows from NOTES.md or a ticket, but could hurt someone.

1. **Adding a restriction can drop the inherited ones.** The archive refuses publication, and has a term. The iwi allows publication in general, and accepts, so Tom's request to publish awaits it. To be stricter, the iwi sends `{"ask_first":["research"],"extra_terms":["Name the iwi."]}`, and gets 204. Tom goes from 403 to 200, and the archive's term is gone. Should lifting what's inherited have to be asked for by name?
2. **A refusal can get 200 and miss items that have just been divided off.** Should the reply say that the collection was divided? Here everyone allows research.
   - The archive and the iwi share two recordings. The hapū accepts one from the archive, which puts it in a new collection, and that transfer isn't in the iwi's list. The iwi then sends a standing refusal for the collection that it knew, and Tom still reads that recording.
   - A giver's standing refusal that's sent during an acceptance also gets 200, and Tom goes on reading what left.
3. **One return can leave a community with over a thousand collections.** The 30 communities above turned two collections into 14,404. The last found its 3,110 items in 1,586 of them. Barring one user then takes a call for each, and what's held jointly can't be gathered by filing. Should a standing decision or a restriction be able to cover all that a custodian holds?
4. **An `until` stops binding when its giver leaves, if the recipient had approved the use.** The archive and the iwi share two recordings. The archive approves Tom with an `until`, and the iwi approves both uses while that end is showing. The archive hands one over. When the end comes, the other gets 403, but that one stays open, and still shows the `until`.
5. **An older copy that's still running after an upgrade gives out closed content.** With 0c103d7 running beside this build, a use past a carried `until` got 403 from the new copy and 200 from the old. Should README.md say to stop every copy before upgrading?
