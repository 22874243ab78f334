#!/usr/bin/env python3
"""Holds one write just before its commit, as a large acceptance is for minutes, and sends another.

This is a script because a scene can't keep a transaction open while it makes a call.
"""
import itertools
import os
import subprocess
import time
from concurrent.futures import ThreadPoolExecutor

from service import call, enrol, ok, running

psql = subprocess.Popen(
    ["psql", os.environ["DATABASE_URL"], "-qAt", "-v", "ON_ERROR_STOP=1"],
    stdin=subprocess.PIPE, stdout=subprocess.PIPE, text=True)
senders = ThreadPoolExecutor(2)
world_numbers = itertools.count()


def sql(statement):
    print(f"{statement};\n\\echo end", file=psql.stdin, flush=True)
    lines = []
    while (line := psql.stdout.readline()) != "end\n":
        assert line, "psql has stopped"
        lines.append(line.strip())
    return lines


def add_gate():
    """The first write to reach its commit waits there for as long as this script has lock 1."""
    sql("""create function a_gate() returns trigger language plpgsql as $$ begin
        if pg_try_advisory_xact_lock(2) then perform pg_advisory_xact_lock_shared(1); end if;
        return null;
        end $$""")
    for table in sql("select tablename from pg_tables where schemaname = 'public'"):
        if not table.startswith("st_"):
            sql(f"""create constraint trigger a_gate after insert or update or delete on {table}
                deferrable initially deferred for each row execute function a_gate()""")


def wait_until_answered_or_stuck(*sent):
    while True:
        unanswered = sum(not each.done() for each in sent)
        if sql("select count(*) from pg_locks where not granted") == [str(unanswered)]:
            return
        time.sleep(0.001)


def overlap(first, second, meanwhile=lambda: None):
    """Returns both replies, and what `meanwhile` returned while the first was still held."""
    sql("select pg_advisory_lock(1)")
    held = senders.submit(call, *first)
    wait_until_answered_or_stuck(held)
    other = senders.submit(call, *second)
    wait_until_answered_or_stuck(held, other)
    seen = meanwhile()
    sql("select pg_advisory_unlock(1)")
    return held.result(), other.result(), seen


class World:
    """An archive has offered the iwi a recording, which Tom is using."""

    def __init__(self):
        number = next(world_numbers)
        self.archive_id, self.archive = enrol(f"Archive {number}", "institution")
        self.iwi_id, self.iwi = enrol(f"Iwi {number}", "community")
        self.hapu_id, self.hapu = enrol(f"Hapū {number}", "community")
        self.tom_id, self.tom = enrol(f"Tom {number}", "user")
        for each in (self.archive, self.iwi):
            ok(each, "PUT", "/conditions", conditions(allowed=["research", "teaching"]))

        self.tapes = ok(self.archive, "POST", "/collections", {"title": "Tapes"})["id"]
        self.hui = ok(*self.add(self.tapes, "recording", "Hui"))["id"]
        self.study = ok(*self.ask("research"))["id"]
        ok(*self.name(self.iwi_id))
        self.to_iwi = ok(*self.offer(self.iwi_id))["id"]

    # Each of these returns a request, to pass to `call`.

    def add(self, collection, kind, title, source=None):
        item = {"kind": kind, "title": title, "content": "", "source_id": source}
        return self.archive, "POST", f"/collections/{collection}/items", item

    def ask(self, purpose):
        return self.tom, "POST", f"/items/{self.hui}/uses", {"purpose": purpose, "note": ""}

    def name(self, *ids):
        return self.archive, "PUT", f"/items/{self.hui}/concerns", {"community_ids": ids}

    def offer(self, recipient):
        path = f"/collections/{self.tapes}/transfers"
        return self.archive, "POST", path, {"recipient_id": recipient}

    def claim(self, community, is_sole):
        claim = {"is_sole": is_sole, "statement": ""}
        return community, "POST", f"/items/{self.hui}/claims", claim

    def accept(self):
        return self.iwi, "POST", f"/transfers/{self.to_iwi}/accept"


def conditions(allowed=(), refused=(), terms=()):
    return {"allowed": allowed, "refused": refused, "terms": terms}


def an_acceptance_doesnt_reopen_a_use_that_was_closed_while_it_ran():
    world = World()
    is_open = lambda: call(world.tom, "GET", f"/uses/{world.study}/content")[0] == 200
    refusal = world.archive, "PUT", "/conditions", conditions(refused=["research"])
    accepted, refused, was_open = overlap(world.accept(), refusal, is_open)
    assert (accepted[0], refused[0]) == (200, 204)
    assert was_open or not is_open(), "the transfer widened access"


def an_acceptance_doesnt_pass_a_claim_that_was_recorded_while_it_ran():
    world = World()
    awaiting = lambda: ok(world.archive, "GET", "/claims?awaiting=true")["items"]
    accepted, claimed, claims = overlap(world.accept(), world.claim(world.hapu, True), awaiting)
    assert claimed[0] == 201
    assert accepted[0] == (409 if claims else 200), "a contested record moved"


with running():
    add_gate()
    an_acceptance_doesnt_reopen_a_use_that_was_closed_while_it_ran()
    an_acceptance_doesnt_pass_a_claim_that_was_recorded_while_it_ran()
