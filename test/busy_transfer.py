#!/usr/bin/env python3
"""Returns a large collection while parties that have nothing to do with it go on working."""
import os
import subprocess
import time
from concurrent.futures import ThreadPoolExecutor

from service import enrol, ok, running

RECORDS = int(os.environ.get("RECORDS", 30_000))  # Each has a use.


def run():
    archive_id, archive = enrol("Archive", "institution")
    iwi_id, iwi = enrol("Iwi", "community")
    tom_id, _ = enrol("Tom", "user")
    tapes = ok(archive, "POST", "/collections", {"title": "Tapes"})["id"]
    subprocess.run(["psql", os.environ["DATABASE_URL"], "-q", "-v", "ON_ERROR_STOP=1", "-c", f"""
        insert into item (collection_id, kind, title, content, added_by)
          select {tapes}, 'recording', n, '', {archive_id} from generate_series(1, {RECORDS}) n;
        insert into concern select id, {archive_id}, {iwi_id} from item;
        insert into item_use (item_id, user_id, purpose, note)
          select id, {tom_id}, 'research', '' from item;
        analyze item, concern, item_use"""], check=True)
    ok(archive, "POST", f"/collections/{tapes}/items", {"kind": "image", "title": "Kept", "content": ""})

    _, museum = enrol("Museum", "institution")
    _, ana = enrol("Ana", "user")
    photos = ok(museum, "POST", "/collections", {"title": "Photos"})["id"]
    photo = {"kind": "image", "title": "Harbour", "content": ""}
    harbour = ok(museum, "POST", f"/collections/{photos}/items", photo)["id"]

    def hand_over():
        offer = ok(archive, "POST", f"/collections/{tapes}/transfers", {"recipient_id": iwi_id})
        return ok(iwi, "POST", f"/transfers/{offer['id']}/accept")

    accepted = ThreadPoolExecutor(1).submit(hand_over)
    while not accepted.done():
        asked = ok(ana, "POST", f"/items/{harbour}/uses", {"purpose": "teaching", "note": ""})
        ok(museum, "PUT", f"/uses/{asked['id']}/decision", {"decision": "approved"})
        ok(ana, "DELETE", f"/uses/{asked['id']}")
        time.sleep(0.2)

    assert accepted.result()["handed_over"] == RECORDS


with running():
    run()
