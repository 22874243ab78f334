# Returning Records to Communities

An HTTP service on Postgres that transfers collections from institutions to communities. SPEC.md is the brief, and NOTES.md has the rules.
