#!/usr/bin/env python3
"""Holds one write just before its commit, as a large acceptance is for minutes, and sends another.

This is a script because a scene can't keep a transaction open while it makes a call.
"""
import functools
import itertools
import os
import subprocess
import time
from concurrent.futures import ThreadPoolExecutor

from service import call, enrol, ok, running

psql = subprocess.Popen(
    ["psql", os.environ["DATABASE_URL"], "-qAt", "-v", "ON_ERROR_STOP=1"],
    stdin=subprocess.PIPE, stdout=subprocess.PIPE, text=True)
senders = ThreadPoolExecutor(2)
world_numbers = itertools.count()


def sql(statement):
    print(f"{statement};\n\\echo end", file=psql.stdin, flush=True)
    lines = []
    while (line := psql.stdout.readline()) != "end\n":
        assert line, "psql has stopped"
        lines.append(line.strip())
    return lines


def add_gate():
    """The first write to reach its commit waits there for as long as this script has lock 1."""
    sql("""create function a_gate() returns trigger language plpgsql as $$ begin
        if pg_try_advisory_xact_lock(2) then perform pg_advisory_xact_lock_shared(1); end if;
        return null;
        end $$""")
    for table in sql("select tablename from pg_tables where schemaname = 'public'"):
        if not table.startswith("st_"):
            sql(f"""create constraint trigger a_gate after insert or update or delete on {table}
                deferrable initially deferred for each row execute function a_gate()""")


def stuck_transactions():
    return sql("""select backend_xid from pg_stat_activity
        where datname = current_database() and cardinality(pg_blocking_pids(pid)) > 0""")


def wait_until_answered_or_stuck(*sent):
    while True:
        unanswered = sum(not each.done() for each in sent)
        if len(stuck_transactions()) == unanswered:
            return
        time.sleep(0.001)


def overlap(first, second, meanwhile=lambda: None):
    """Returns both replies, and what `meanwhile` returned while the first was still held."""
    sql("select pg_advisory_lock(1)")
    held = senders.submit(call, *first)
    wait_until_answered_or_stuck(held)
    other = senders.submit(call, *second)
    wait_until_answered_or_stuck(held, other)
    seen = meanwhile()
    sql("select pg_advisory_unlock(1)")
    return held.result(), other.result(), seen


class World:
    """An archive has offered the iwi a recording, which Tom is using, and has twice used to teach.
    It has a standing approval of his teaching, and a standing refusal of his exhibitions. His research
    has an `until`, which the recording brought from the boxes.

    The recording is handed over with its whole collection, unless that's mixed. Then the collection
    is divided, and the recording is shared until the hapū accepts too. If it's inherited, the iwi
    has already accepted, so Tom's research goes on under the archive's grant.
    """

    def __init__(self, is_mixed=False, is_inherited=False):
        number = next(world_numbers)
        self.archive_id, self.archive = enrol(f"Archive {number}", "institution")
        self.iwi_id, self.iwi = enrol(f"Iwi {number}", "community")
        self.hapu_id, self.hapu = enrol(f"Hapū {number}", "community")
        self.tom_id, self.tom = enrol(f"Tom {number}", "user")
        for each in (self.archive, self.iwi):
            ok(each, "PUT", "/conditions", conditions(allowed=["research", "teaching"]))

        self.tapes, self.papers, self.spare, self.boxes = (
            ok(self.archive, "POST", "/collections", {"title": title})["id"]
            for title in ("Tapes", "Papers", "Spare", "Boxes"))
        self.photo = ok(*self.add(self.boxes, "image", "Photo"))["id"]
        self.hui = ok(*self.add(self.boxes, "recording", "Hui"))["id"]
        self.words = ok(*self.add(self.papers, "transcript", "Words", self.hui))["id"]
        self.study = ok(*self.ask("research"))["id"]
        self.grant = ok(*self.stand(self.boxes, "research", "approved", until="2998-01-01T00:00:00Z"))["id"]
        ok(*self.file(self.hui, self.tapes))
        self.reading = ok(*self.ask("research", self.words))["id"]
        self.first_lesson, self.last_lesson = self.ask_and_withdraw(), self.ask_and_withdraw()
        ok(*self.stand(self.tapes, "teaching", "approved", until="2999-01-01T00:00:00Z"))
        self.bar = ok(*self.stand(self.tapes, "exhibition", "refused", reason="Not yet"))["id"]
        self.own_claim = ok(*self.claim(self.iwi, is_sole=False))["id"]

        ok(*self.name(self.iwi_id, self.hapu_id))
        self.to_hapu = ok(*self.offer(self.hapu_id))["id"]
        ok(*self.add(self.tapes, "recording", "Birds") if is_mixed else self.name(self.iwi_id))
        self.to_iwi = ok(*self.offer(self.iwi_id))["id"]
        if is_inherited:
            ok(*self.accept())
            self.tapes = ok(self.iwi, "GET", f"/items/{self.hui}")["collection_id"]

    def ask_and_withdraw(self):
        lesson = ok(*self.ask("teaching"))["id"]
        ok(self.tom, "DELETE", f"/uses/{lesson}")
        return lesson

    def rows(self):
        """Returns what's saved about this world, with names in place of ids."""
        return sorted(sql(f"""
            with p as (select *, split_part(name, ' ', 1) as who from party
                where id between {self.archive_id} and {self.tom_id}),
              c as (select collection.*, title || (divided_from is null) as which from collection),
              i as (select * from item where added_by = {self.archive_id}),
              u as (select item_use.*, (i.title, purpose, state) as which
                from item_use join i on i.id = item_id),
              t as (select transfer.*, (who, state) as which from transfer join p on p.id = recipient_id)
            select ('party', who, allowed, refused, terms)::text from p
            union all select ('custody', which, who, ask_first, sent_ask_first, extra_terms)::text
              from custody join c on c.id = collection_id join p on p.id = party_id
            union all select ('item', i.title, which)::text from i join c on c.id = collection_id
            union all select ('concern', p.who, named.who)::text
              from concern join p on p.id = named_by join p named on named.id = community_id
            union all select ('claim', who, is_sole)::text from claim join p on p.id = community_id
            union all select ('use', which)::text from u
            union all select ('decision', which, who, decision)::text
              from decision join u on u.id = use_id join p on p.id = party_id
            union all select ('standing', which, who, purpose, decision, reason, until, reopen)::text
              from standing_decision join c on c.id = collection_id join p on p.id = party_id
            union all select ('carried', i.title, purpose, until, standing_id is null)::text
              from carried_until join i on i.id = item_id
            union all select ('offered', which, i.title, outcome)::text
              from offered_item join t on t.id = transfer_id join i on i.id = item_id
            union all select ('reported', t.which, u.which, was_allowed, consent)::text
              from transferred_use join t on t.id = transfer_id join u on u.id = use_id"""))

    # Each of these returns a request, to pass to `call`.

    def add(self, collection, kind, title, source=None):
        item = {"kind": kind, "title": title, "content": "", "source_id": source}
        return self.archive, "POST", f"/collections/{collection}/items", item

    def file(self, item, collection, custodian=None):
        return custodian or self.archive, "PUT", f"/items/{item}/collection", {"collection_id": collection}

    def ask(self, purpose, item=None):
        return self.tom, "POST", f"/items/{item or self.hui}/uses", {"purpose": purpose, "note": ""}

    def refuse(self, use):
        return self.archive, "PUT", f"/uses/{use}/decision", {"decision": "refused"}

    def stand(self, collection, purpose, decision, **rest):
        sent = {"user_id": self.tom_id, "purpose": purpose, "decision": decision, **rest}
        return self.archive, "PUT", f"/collections/{collection}/standing-decisions", sent

    def restrict(self, collection):
        restrictions = {"ask_first": ["teaching"], "extra_terms": ["No copies."]}
        return self.archive, "PUT", f"/collections/{collection}/restrictions", restrictions

    def restrict_only(self, custodian, **sent):
        return custodian, "PUT", f"/collections/{self.tapes}/restrictions", sent

    def name(self, *ids):
        return self.archive, "PUT", f"/items/{self.hui}/concerns", {"community_ids": ids}

    def offer(self, recipient):
        path = f"/collections/{self.tapes}/transfers"
        return self.archive, "POST", path, {"recipient_id": recipient}

    def claim(self, community, is_sole):
        claim = {"is_sole": is_sole, "statement": ""}
        return community, "POST", f"/items/{self.hui}/claims", claim

    def accept(self):
        return self.iwi, "POST", f"/transfers/{self.to_iwi}/accept"


def conditions(allowed=(), refused=(), terms=()):
    return {"allowed": allowed, "refused": refused, "terms": terms}


# Every kind of write to what an acceptance reads or changes. Add a new route's here.
WRITES = {
    "accept": World.accept,
    "accept the other offer": lambda w: (w.hapu, "POST", f"/transfers/{w.to_hapu}/accept"),
    "decline": lambda w: (w.iwi, "POST", f"/transfers/{w.to_iwi}/decline"),
    "withdraw the offer": lambda w: (w.archive, "POST", f"/transfers/{w.to_iwi}/withdraw"),
    "offer again": lambda w: w.offer(w.iwi_id),
    "giver's conditions": lambda w: (w.archive, "PUT", "/conditions", conditions(refused=["research"])),
    "recipient's conditions": lambda w: (w.iwi, "PUT", "/conditions", conditions(terms=["Ask."])),
    "restrict": lambda w: w.restrict(w.tapes),
    "restrict the transcript": lambda w: w.restrict(w.papers),
    "set only ask_first": lambda w: w.restrict_only(w.archive, ask_first=["research"]),
    "set only the terms": lambda w: w.restrict_only(w.archive, extra_terms=["No films."]),
    "add a record": lambda w: w.add(w.tapes, "recording", "Haka"),
    "add a transcript": lambda w: w.add(w.spare, "transcript", "Minutes", w.hui),
    "file the record elsewhere": lambda w: w.file(w.hui, w.spare),
    "file the record back": lambda w: w.file(w.hui, w.boxes),
    "file the record with its transcript": lambda w: w.file(w.hui, w.papers),
    "file the transcript with its record": lambda w: w.file(w.words, w.tapes),
    "file another beside it": lambda w: w.file(w.photo, w.tapes),
    "name": lambda w: w.name(w.hapu_id),
    "claim": lambda w: w.claim(w.hapu, is_sole=True),
    "withdraw a claim": lambda w: (w.iwi, "DELETE", f"/claims/{w.own_claim}"),
    "ask": lambda w: w.ask("teaching", w.words),
    "ask after withdrawing": lambda w: w.ask("teaching"),
    "ask again": lambda w: w.ask("research"),
    "enter a permission": lambda w: (w.archive, "POST", f"/items/{w.words}/permissions",
                                     {"user_id": w.tom_id, "purpose": "cultural", "note": ""}),
    "refuse": lambda w: w.refuse(w.study),
    "refuse the transcript": lambda w: w.refuse(w.reading),
    "refuse a withdrawn use": lambda w: w.refuse(w.last_lesson),
    "refuse a replaced use": lambda w: w.refuse(w.first_lesson),
    "withdraw a use": lambda w: (w.tom, "DELETE", f"/uses/{w.study}"),
    "refuse for all": lambda w: w.stand(w.tapes, "research", "refused"),
    "approve for all transcripts": lambda w: w.stand(w.papers, "research", "approved", reopen=True),
    "replace a standing refusal": lambda w: w.stand(w.tapes, "exhibition", "approved"),
    "remove a standing refusal": lambda w: (w.archive, "DELETE", f"/standing-decisions/{w.bar}"),
    "replace a carried until": lambda w: w.stand(w.boxes, "research", "approved"),
    "bring a carried until forward": lambda w: w.stand(w.boxes, "research", "approved", until="2997-01-01T00:00:00Z"),
    "refuse past a carried until": lambda w: w.stand(w.boxes, "research", "refused"),
    "remove a carried until": lambda w: (w.archive, "DELETE", f"/standing-decisions/{w.grant}"),
    "replace an until": lambda w: w.stand(w.tapes, "teaching", "approved"),
}

# What the iwi can do once it holds the recording.
HEIRS_WRITES = {
    "pause": lambda w: w.restrict_only(w.iwi, ask_first=["research"]),
    "lift the pause": lambda w: w.restrict_only(w.iwi, ask_first=[]),
    "heir approves": lambda w: (w.iwi, "PUT", f"/uses/{w.study}/decision", {"decision": "approved"}),
    "heir refuses": lambda w: (w.iwi, "PUT", f"/uses/{w.study}/decision", {"decision": "refused"}),
}
ALL_WRITES = WRITES | HEIRS_WRITES


def without_ids(reply):
    status, body = reply
    return status, {key: value for key, value in (body or {}).items() if key not in ("id", "collection_ids")}


@functools.cache
def one_at_a_time(first, second, **kind_of_world):
    world = World(**kind_of_world)
    return [without_ids(call(*ALL_WRITES[each](world))) for each in (first, second)], world.rows()


def overlapping_writes_end_as_they_would_one_at_a_time(first, second, **kind_of_world):
    world = World(**kind_of_world)
    is_second_answered = lambda: len(stuck_transactions()) == 1
    requests = ALL_WRITES[first](world), ALL_WRITES[second](world)
    *replies, is_overtaken = overlap(*requests, is_second_answered)
    replies, rows = [without_ids(each) for each in replies], world.rows()

    # What's answered while an acceptance is still running has to count as coming before it.
    may_be_in_order = not (first in ("accept", "accept the other offer") and is_overtaken)
    assert (
        (may_be_in_order and (replies, rows) == one_at_a_time(first, second, **kind_of_world))
        or (replies[::-1], rows) == one_at_a_time(second, first, **kind_of_world)
    ), (first, second, kind_of_world, replies)


def a_strangers_write_neither_waits_for_an_acceptance_nor_makes_it_start_again(write):
    accepted, _, transactions = overlap(World().accept(), WRITES[write](World()), stuck_transactions)
    assert accepted[0] == 200 and len(transactions) == 1, write
    assert sql(f"select txid_status({transactions[0]})") == ["committed"], write


def an_acceptance_doesnt_reopen_a_use_that_was_closed_while_it_ran():
    world = World()
    is_open = lambda: call(world.tom, "GET", f"/uses/{world.study}/content")[0] == 200
    refusal = world.archive, "PUT", "/conditions", conditions(refused=["research"])
    accepted, refused, was_open = overlap(world.accept(), refusal, is_open)
    assert (accepted[0], refused[0]) == (200, 204)
    assert was_open or not is_open(), "the transfer widened access"


def an_acceptance_doesnt_pass_a_claim_that_was_recorded_while_it_ran():
    world = World()
    awaiting = lambda: ok(world.archive, "GET", "/claims?awaiting=true")["items"]
    accepted, claimed, claims = overlap(world.accept(), world.claim(world.hapu, True), awaiting)
    assert claimed[0] == 201
    was_recorded = any(each["community_id"] == world.hapu_id for each in claims)
    assert accepted[0] == (409 if was_recorded else 200), "a contested record moved"


def asking_again_doesnt_shake_off_a_refusal_that_it_overlaps(refusal, is_refusal_first):
    world = World()
    requests = WRITES[refusal](world), world.ask("teaching")
    step = 1 if is_refusal_first else -1
    refused, asked = overlap(*requests[::step])[:2][::step]
    assert (refused[0], asked[0]) == (200, 201)
    assert ok(world.tom, "GET", f"/uses/{asked[1]['id']}")["status"] == "refused"


def a_standing_refusal_covers_what_it_overlaps(is_refusal_first):
    """A standing decision takes no record's lock, so these don't wait for each other."""
    for write, purpose in (("ask", "teaching"), ("enter a permission", "cultural")):
        world = World()
        requests = world.stand(world.tapes, purpose, "refused"), WRITES[write](world)
        step = 1 if is_refusal_first else -1
        refused, asked = overlap(*requests[::step])[:2][::step]
        assert (refused[0], asked[0]) == (200, 201)
        assert ok(world.tom, "GET", f"/uses/{asked[1]['id']}")["status"] == "refused"


def a_sent_ask_first_pauses_what_is_filed_meanwhile(is_filing_first):
    world = World(is_inherited=True)
    own = ok(world.iwi, "POST", "/collections", {"title": "Own"})["id"]
    pause = world.iwi, "PUT", f"/collections/{own}/restrictions", {"ask_first": ["research"]}
    requests = world.file(world.hui, own, world.iwi), pause
    replies = overlap(*requests[::1 if is_filing_first else -1])[:2]
    assert [status for status, _ in replies] == [204, 204]
    assert ok(world.tom, "GET", f"/uses/{world.study}")["status"] == "awaiting"


def a_write_gives_up_on_a_long_acceptance_and_another_acceptance_doesnt():
    world = World(is_mixed=True)
    refuse = lambda: call(*world.refuse(world.study))
    first, second, refused = overlap(world.accept(), WRITES["accept the other offer"](world), refuse)
    assert (first[0], second[0], refused[0]) == (200, 200, 503)
    assert world.rows() == one_at_a_time("accept", "accept the other offer", is_mixed=True)[1]


def run():
    add_gate()
    an_acceptance_doesnt_reopen_a_use_that_was_closed_while_it_ran()
    an_acceptance_doesnt_pass_a_claim_that_was_recorded_while_it_ran()
    a_write_gives_up_on_a_long_acceptance_and_another_acceptance_doesnt()
    for refusal in ("refuse a withdrawn use", "refuse a replaced use"):
        for is_refusal_first in (True, False):
            asking_again_doesnt_shake_off_a_refusal_that_it_overlaps(refusal, is_refusal_first)
    for is_refusal_first in (True, False):
        a_standing_refusal_covers_what_it_overlaps(is_refusal_first)

    # Each write meets itself, and so do those to one row. overlap_accept.py has it meet an acceptance.
    pairs = [(each, each) for each in WRITES if each != "accept"]
    pairs += itertools.permutations(["ask again", "refuse", "withdraw a use"], 2)
    pairs += itertools.permutations(
        ["ask after withdrawing", "refuse a withdrawn use", "refuse a replaced use"], 2)
    pairs += itertools.permutations(["set only ask_first", "set only the terms"])
    pairs += itertools.permutations(["replace a standing refusal", "remove a standing refusal"])
    pairs += itertools.permutations([each for each in WRITES if each.startswith("file the")], 2)
    pairs += itertools.permutations(["file the record elsewhere", "replace an until"])
    pairs += itertools.permutations(["file the record back", "remove a carried until"])
    pairs += itertools.permutations(["file the record back", "bring a carried until forward"])
    pairs += itertools.permutations(["file the record back", "refuse past a carried until"])
    for first, second in dict.fromkeys(pairs):
        overlapping_writes_end_as_they_would_one_at_a_time(first, second, is_mixed=True)

    # A pause changes decisions without their records' locks, so it meets each other write to them.
    for each in (*HEIRS_WRITES, "accept the other offer", "refuse", "withdraw a use", "ask"):
        for first, second in (("pause", each), (each, "pause")):
            overlapping_writes_end_as_they_would_one_at_a_time(
                first, second, is_mixed=True, is_inherited=True)

    for is_filing_first in (True, False):
        a_sent_ask_first_pauses_what_is_filed_meanwhile(is_filing_first)

    for write in WRITES:
        a_strangers_write_neither_waits_for_an_acceptance_nor_makes_it_start_again(write)


if __name__ == "__main__":
    with running():
        run()
