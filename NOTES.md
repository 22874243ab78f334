# Notes

## Open questions
The spec is a brief, so these are decisions that the owner may want to change.

- **Who may act for a community?** Each party has one token, which the governance group issues. The group is trusted not to use it: it could issue a new one and act as the party, though the party's own token would then stop working.
- **What if one community accepts a shared record and another hasn't?** The first becomes a custodian at once, and the giver stays beside it until the others have accepted too.
- **Can a claim be overruled?** No, not even by the governance group. A claim that is never withdrawn or recognised keeps a record where it is for good.

## Rules that must always hold
1. Every item always has at least one custodian.
2. Nobody becomes a custodian of an item without accepting it.
3. An item is available only for a use that every one of its custodians allows.
4. A transfer never widens access: what was closed to someone before it is closed to them after it.
5. The service never settles competing claims. The record stays where it is until people agree.
6. A transcript or a description always has the same custodians as its record.
7. Custodians see everything held in their name, who is using it and what awaits them. Strangers see none of it.
