# Notes

## Open questions
SPEC.md is a brief, so these were decided here. The owner may want them otherwise.

- **Which services?** It names none. The shop is taken to have a small HTTP API, and the index to
  speak Elasticsearch's bulk protocol. README.md gives both. Neither call carries a credential.
- **What if the index never accepts an entry?** Its changes are never acknowledged, since the entry
  isn't current. It's logged and retried for ever, and holds up no other change.
- **May several workers share a feed?** It's taken to be one at a time. With two, the index still
  ends up right, but an entry could go back to older contents for a moment.

## Rules that must always hold
1. A change is acknowledged only when all of its entries are current in the index.
2. No change is lost. Once the services work, every entry comes to match the shop's records, even if
   it changed while it was being rebuilt, the index rejected it or the worker was killed.
3. An older version of an entry never replaces a newer one, or revives a deleted entry.
4. Only entries that refer to the changed record, directly or through others, are rebuilt.
5. A burst of changes rebuilds each entry once.
6. A small edit doesn't wait for a large cascade.
