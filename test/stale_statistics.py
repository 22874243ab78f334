#!/usr/bin/env python3
"""Times one large return after different transfers, and with statistics from different moments.

None of that should matter. These are a few hard histories, and slow/every_history.py has the rest.
"""
import os

from archive import Archive, analyze
from service import enrol, ok, running_afresh, sql, timed

RECORDS = int(os.environ.get("RECORDS", 20_000))
BARRED = 2_000

# The sizes of the transfers that come before the large one.
EARLIER = {"nothing": [], "a trial": [100], "a few records": [1] * 8, "many transfers": [100] + [1] * 200}

# When the statistics are brought up to date, if ever.
MOMENTS = ["never", "first transfer", "last transfer", "load", "offer"]

# How long each call may take, in acceptances that have no history and the best statistics.
LIMITS = {"offer": 1, "acceptance": 2.5, "page": 0.4}


def return_a_few(archive, count, barred_id):
    collection = archive.add_returnable(count)
    refusal = {"user_id": barred_id, "purpose": "research", "decision": "refused"}
    ok(archive.token, "PUT", f"/collections/{collection}/standing-decisions", refusal)
    archive.accept(archive.offer(collection))


def slowest_page(archive):
    """Each party lists its uses in each way. Postgres may keep a plan that it has used five times."""
    of_tom = f"user_id={archive.tom_id}"
    return max(
        timed(party, "GET", f"/uses?{query}")[1]
        for party in (archive.iwi, archive.token, archive.tom)
        for query in ("", "awaiting=true", of_tom, f"{of_tom}&awaiting=true&limit=1"))


def load(archive, is_divided):
    """Each use has a carried `until`, every fourth record has a transcript, and many users are barred."""
    tapes, papers = archive.add_returnable(RECORDS), archive.add_recordings(0)
    sql(f"""
        insert into carried_until
          select id, {archive.tom_id}, 'research', '2999-01-01', 0 from item where collection_id = {tapes};
        insert into item (collection_id, kind, source_id, title, content, added_by)
          select {papers}, 'transcript', id, title, '', {archive.id} from item
          where collection_id = {tapes} and title::int % 4 = 0;
        with barred as (
          insert into party (name, kind) select n, 'user' from generate_series(1, {BARRED}) n returning id)
        insert into standing_decision (collection_id, party_id, user_id, purpose, decision, reopen)
          select {tapes}, {archive.id}, id, 'research', 'refused', false from barred""")
    if is_divided:
        archive.add_unnamed(tapes)
    return tapes


def time_return(earlier, moment, is_divided):
    """Returns how many seconds each kind of call took."""
    print(f"After {earlier}, with statistics from: {moment}. Divided: {is_divided}.", flush=True)

    def reach(now):
        if now == moment:
            analyze()

    with running_afresh():
        archive = Archive()
        ana_id, _ = enrol("Ana", "user")
        for at, count in enumerate(EARLIER[earlier]):
            return_a_few(archive, count, ana_id)
            if at == 0:
                reach("first transfer")
        reach("last transfer")
        slowest_page(archive)
        tapes = load(archive, is_divided)
        reach("load")
        seconds = {}
        offer, seconds["offer"] = timed(
            archive.token, "POST", f"/collections/{tapes}/transfers", {"recipient_id": archive.iwi_id})
        reach("offer")
        accepted, seconds["acceptance"] = archive.accept(offer["id"])
        assert accepted["handed_over"] == RECORDS + RECORDS // 4, accepted
        seconds["page"] = slowest_page(archive)
        return seconds


def check(histories):
    usual = time_return("nothing", "offer", is_divided=True)["acceptance"]
    slow = [
        (history, call, round(seconds, 1))
        for history in histories
        for call, seconds in time_return(*history).items()
        if seconds > LIMITS[call] * usual
    ]
    assert not slow, (usual, slow)


if __name__ == "__main__":
    check([
        ("nothing", "never", False),
        ("a few records", "first transfer", True),
        ("many transfers", "first transfer", True),
    ])
