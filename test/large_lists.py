#!/usr/bin/env python3
"""A custodian of very many items soon learns which uses await it, even if it has just accepted them."""
from archive import Archive, analyze
from service import ok, running_afresh, sql, timed


def awaiting(custodian):
    page, seconds = timed(custodian, "GET", "/uses?awaiting=true")
    assert seconds < 3, seconds
    return page["items"]


def an_archive_has_a_few_uses_scattered_through_its_recordings():
    archive = Archive()
    tapes = archive.add_recordings(250_000)
    sql(f"""insert into item_use (item_id, user_id, purpose, note)
        select id, {archive.tom_id}, 'research', '' from item where title::int % 50 = 0""")
    analyze()
    assert len(awaiting(archive.token)) == 100
    approval = {"user_id": archive.tom_id, "purpose": "research", "decision": "approved"}
    ok(archive.token, "PUT", f"/collections/{tapes}/standing-decisions", approval)
    analyze()
    assert awaiting(archive.token) == []


def a_community_has_just_accepted():
    archive = Archive()
    tapes = archive.add_returnable(60_000)
    analyze()
    accepted, _ = archive.accept(archive.offer(tapes))
    assert (accepted["handed_over"], accepted["uses_needing_decision"]) == (60_000, 0), accepted
    assert awaiting(archive.iwi) == []


for case in (an_archive_has_a_few_uses_scattered_through_its_recordings, a_community_has_just_accepted):
    with running_afresh():
        case()
