"""An archive with large holdings, for the scripts that time a call. It loads them by SQL."""
from service import enrol, ok, sql, timed


def analyze():
    sql("set client_min_messages = error; analyze")


class Archive:
    """Its recordings name the iwi, which allows research, and Tom uses them."""

    def __init__(self):
        self.id, self.token = enrol("Archive", "institution")
        self.iwi_id, self.iwi = enrol("Iwi", "community")
        self.tom_id, self.tom = enrol("Tom", "user")
        ok(self.iwi, "PUT", "/conditions", {"allowed": ["research"], "refused": [], "terms": []})

    def add_recordings(self, count):
        """Returns a new collection of recordings, whose titles are their numbers."""
        collection = ok(self.token, "POST", "/collections", {"title": "Tapes"})["id"]

        # The database's rules would take longer to check than all the rest.
        sql(f"""
            alter table item disable trigger user;
            insert into item (collection_id, kind, title, content, added_by)
              select {collection}, 'recording', n, '', {self.id} from generate_series(1, {count}) n;
            alter table item enable trigger user""")
        return collection

    def add_returnable(self, count):
        """Returns a new collection of recordings that each name the iwi and have an approved use."""
        collection = self.add_recordings(count)
        sql(f"""
            insert into concern select id, {self.id}, {self.iwi_id} from item where collection_id = {collection};
            with asked as (
              insert into item_use (item_id, user_id, purpose, note)
              select id, {self.tom_id}, 'research', '' from item where collection_id = {collection} returning id)
            insert into decision select id, {self.id}, 'approved' from asked""")
        return collection

    def add_unnamed(self, collection):
        """This recording names nobody, so a transfer has to divide the collection."""
        birds = {"kind": "recording", "title": "Birds", "content": ""}
        ok(self.token, "POST", f"/collections/{collection}/items", birds)

    def offer(self, collection):
        return ok(self.token, "POST", f"/collections/{collection}/transfers", {"recipient_id": self.iwi_id})["id"]

    def accept(self, offer):
        """Returns the iwi's reply, and how many seconds it took."""
        return timed(self.iwi, "POST", f"/transfers/{offer}/accept")
