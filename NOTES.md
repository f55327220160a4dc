# Notes

## Open questions
- **Are the current pack folders what players already have?** The spec gives no second copy to
  compare with, so this assumes that they are. The reported download is that of the moves alone,
  and a needed asset that's in no pack is an error.
- **What makes a pack seasonal?** The spec doesn't say. Here the seasons file lists it, or it's
  named after a season.
- **May files that nothing needs be deleted?** This assumes not, even once their season is over.

## Rules that must always hold
1. Every asset that a level needs is in exactly one pack.
2. No pack is over the size limit.
3. A permanent level never depends on a seasonal pack, and a seasonal level never depends on a pack
   of another season.
4. The reported download is exactly the total size of all new or changed packs.
5. No file is lost, altered or made up, and the current pack folders are never written to.
6. What's staged is the arrangement that was approved, whole, or nothing.
7. If the current packs already keep rules 1 to 3, moves are only proposed when they're estimated
   to save more than they cost.
