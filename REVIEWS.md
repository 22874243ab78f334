# Reviews

## 2027-01-09, after filing came in (c78592d)

Two bugs, both of speed. I found no wrong answer, lost data or panic.

**Tried,** on the built program and Postgres 15:
- Odd terms, ids, times and paging, strangers, and repeats with an `idempotency-key`.
- 17 random histories of 400 steps, checking each filing, each acceptance and the list of awaiting uses, and 46 more with eight callers at once. A few dozen writes met a deadlock, and were answered about a second late. None got a 5xx.
- Killing the server during an acceptance, and filing or adding items during a large offer.
- Offers of up to 100,000 records, and one whose transcripts were in 3,000 collections.

### Bugs

**1. After a small transfer, a large acceptance takes minutes, or fails after ten.**
- Input: on a new database, an archive transfers 100 records to a community. It has a second collection of 100,000 recordings, each naming the community and with one approved use, and one more that names nobody. Postgres's statistics are up to date. The archive offers that collection, and the community accepts at once.
- Right: 200 in about half a minute. The same acceptance took 28 s with no earlier transfer, and README.md gives 40 s for 150,000 items.
- Seen: 503 after 600 s, with nothing moved. Sent again, it took 28 s. With 40,000 records it took 81 s, against 10 s with no earlier transfer.
- Those collections were loaded by SQL, as in test/large_transfer.py, with `vacuum analyze` before the offer. With 40,000 records entered through the API alone, and statistics left to Postgres, it took 64 s. There the offer came just after one of Postgres's rounds of autovacuum, which are a minute apart.

**2. Just after a large acceptance, the recipient's list of awaiting uses can time out.**
- Input: on a new database, load 40,000 recordings as above, with approved research uses, and run `analyze`. A community that allows research accepts them, and at once sends `GET /uses?awaiting=true`.
- Right: an empty list in under a second. Rule 7 says that custodians see what awaits them, and this is when they'd look.
- Seen: 504 after 30 s, in each of three runs. In one of them, a call before that answered in 26 s. After a minute or so it took 0.3 s. With 10,000 records it took 1.9 s.
- I only saw it after an `analyze` by hand, as an operator would run after an import or a restore. It didn't happen when the uses did await the community.

### For the owner to decide

Each is as NOTES.md or the ticket says, but could hurt someone. In each, the iwi's conditions allow research.

1. **Refusing a user can open an item to them.** The iwi approves Tom in collection A with an `until`, and files a recording that he uses in B. The end comes, and he gets 403. The iwi then replaces its decision in A with a *refusal*, and Tom gets the recording's content, with no end. Any replacement does that: an earlier `until`, a later one, or the same one with a new `reason`. His use of a recording that stayed in A was closed each time. Should only a removal, or an approval with no end, lift it?
2. **Filing can open what was closed, and the 204 doesn't say so.** Should the custodian be told, or have to confirm? After a move to a new collection:
   - A use under a standing refusal went from `refused` to `allowed`. So did a use of the record's transcript, which hadn't moved.
   - A use that the giver's conditions had refused, asked for after the transfer, went from `awaiting` to `allowed`. Its content came without the giver's terms.
   - A user whose `until` had come, but who hadn't yet asked for that item, asked and was `allowed`.
3. **Filing an offered record gives the recipient a collection's private notes.** The archive offers a recording, and then files it in another collection. On accepting, the iwi reads that collection's title, and its standing decisions with each `reason`, though the offer showed another title.
4. **One community can hold up a return for good.** An unnamed community that knows a record's id makes a claim with an empty statement, and the acceptance gets 409. Likewise, the first to accept a shared record can stop naming the second, whose acceptance then gets 409. Both follow from rule 5.

NOTES.md's first open question also stands: an `until` that a use brought with it closed the use under a standing approval with `reopen` in its new collection.
