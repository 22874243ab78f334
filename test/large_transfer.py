#!/usr/bin/env python3
"""Returns a large mixed collection to two communities, through the built program."""
import os
import subprocess

from service import call, enrol, ok, running

RECORDS = int(os.environ.get("RECORDS", 5_000))  # Each has a transcript and a permission.
BARRED = int(os.environ.get("BARRED", 2_000))  # Each has a standing refusal, with the longest reason.


def run():
    archive_id, archive = enrol("Archive", "institution")
    iwi_id, iwi = enrol("Iwi", "community")
    hapu_id, hapu = enrol("Hapū", "community")
    tom_id, tom = enrol("Tom", "user")
    tapes = ok(archive, "POST", "/collections", {"title": "Tapes"})["id"]
    papers = ok(archive, "POST", "/collections", {"title": "Papers"})["id"]

    # Every record concerns the iwi, and every second one the hapū too.
    subprocess.run(["psql", os.environ["DATABASE_URL"], "-q", "-v", "ON_ERROR_STOP=1", "-c", f"""
        insert into item (collection_id, kind, title, content, added_by)
          select {tapes}, 'recording', n, 'On shelf ' || n, {archive_id}
          from generate_series(1, {RECORDS}) n;
        insert into concern select id, {archive_id}, {iwi_id} from item;
        insert into concern select id, {archive_id}, {hapu_id} from item where title::int % 2 = 0;
        insert into item_use (item_id, user_id, purpose, note)
          select id, {tom_id}, 'research', '' from item;
        insert into decision select id, {archive_id}, 'approved' from item_use;
        insert into item (collection_id, kind, source_id, title, content, added_by)
          select {papers}, 'transcript', id, title, 'Words', {archive_id} from item;
        insert into party (name, kind) select n, 'user' from generate_series(1, {BARRED}) n;
        insert into standing_decision (collection_id, party_id, user_id, purpose, decision, reason, reopen)
          select {tapes}, {archive_id}, id, 'research', 'refused', repeat('𝄞', 4000), false
          from party where id > {tom_id};
        analyze item, concern, item_use, decision, standing_decision"""], check=True)
    ok(tom, "GET", "/uses/1/content")
    birds = {"kind": "recording", "title": "Birds", "content": "On shelf 0"}
    kept = ok(archive, "POST", f"/collections/{tapes}/items", birds)["id"]

    offers = [
        ok(archive, "POST", f"/collections/{tapes}/transfers", {"recipient_id": party})["id"]
        for party in (iwi_id, hapu_id)
    ]
    ok(iwi, "GET", f"/transfers/{offers[0]}/items")
    first = ok(iwi, "POST", f"/transfers/{offers[0]}/accept")
    assert (first["handed_over"], first["shared"]) == (RECORDS, RECORDS), first
    assert first["uses_needing_decision"] == RECORDS, first
    second = ok(hapu, "POST", f"/transfers/{offers[1]}/accept")
    assert (second["handed_over"], second["shared"]) == (RECORDS, 0), second

    assert [item["id"] for item in ok(archive, "GET", "/items")["items"]] == [kept]
    assert call(tom, "GET", "/uses/1/content")[0] == 403
    for path in ("/items", "/uses", "/uses?awaiting=true", "/records-about-us"):
        assert len(ok(iwi, "GET", path)["items"]) == 100
    assert ok(iwi, "GET", "/claims?awaiting=true")["items"] == []
    restrictions = {"ask_first": [], "extra_terms": []}
    ok(iwi, "PUT", f"/collections/{first['collection_ids'][0]}/restrictions", restrictions)

    # Once its conditions let every inherited use go on, the iwi pauses them all.
    ok(iwi, "PUT", "/conditions", {"allowed": ["research"], "refused": [], "terms": []})
    assert ok(iwi, "GET", "/uses?awaiting=true")["items"] == []
    for collection in first["collection_ids"]:
        ok(iwi, "PUT", f"/collections/{collection}/restrictions", {"ask_first": ["research"]})
    assert len(ok(iwi, "GET", "/uses?awaiting=true")["items"]) == 100
    left = subprocess.check_output(["psql", os.environ["DATABASE_URL"], "-Atc",
                                    "select party_id, count(*) from decision group by 1"], text=True)
    assert left == f"{hapu_id}|{RECORDS // 2}\n", left

    # Each part of the tapes has the inherited refusals. One approval in each answers all of Tom's uses.
    sizes = subprocess.check_output(["psql", os.environ["DATABASE_URL"], "-Atc",
                                     "select party_id, count(*) from standing_decision group by 1 order by 1"], text=True)
    assert sizes == f"{archive_id}|{BARRED}\n{iwi_id}|{2 * BARRED}\n{hapu_id}|{BARRED}\n", sizes
    approval = {"user_id": tom_id, "purpose": "research", "decision": "approved", "reason": "𝄞" * 4000}
    for collection in first["collection_ids"]:
        ok(iwi, "PUT", f"/collections/{collection}/standing-decisions", approval)
        ok(iwi, "GET", f"/collections/{collection}/standing-decisions")
    assert ok(iwi, "GET", "/uses?awaiting=true")["items"] == []

    # Every barred user has asked for one recording, and has an end. It's filed away with those, and back.
    handed_over = ok(iwi, "GET", f"/items?collection_id={first['collection_ids'][0]}")["items"][0]
    record = handed_over.get("source_id", handed_over["id"])
    home = ok(iwi, "GET", f"/items/{record}")["collection_id"]
    subprocess.run(["psql", os.environ["DATABASE_URL"], "-q", "-v", "ON_ERROR_STOP=1", "-c", f"""
        insert into item_use (item_id, user_id, purpose, note)
          select '{record}', id, 'research', '' from party where id > {tom_id};
        update standing_decision set decision = 'granted_before', until = now()
          where collection_id = {home} and user_id > {tom_id}"""], check=True)
    tapu = ok(iwi, "POST", "/collections", {"title": "Tapu"})["id"]
    for collection in (tapu, home):
        ok(iwi, "PUT", f"/items/{record}/collection", {"collection_id": collection})
        listed = ok(iwi, "GET", f"/uses?item_id={record}")["items"]
        assert [each["status"] for each in listed] == ["allowed"] + ["awaiting"] * 99

    # The largest item that a request can carry.
    own = ok(iwi, "POST", "/collections", {"title": "Own"})["id"]
    long_item = {"kind": "document", "title": "Long", "content": "a" * 1_999_900}
    added = ok(iwi, "POST", f"/collections/{own}/items", long_item)["id"]
    ok(iwi, "PUT", f"/items/{added}/collection", {"collection_id": home})
    assert ok(iwi, "GET", f"/items/{added}")["content"] == long_item["content"]


with running():
    run()
