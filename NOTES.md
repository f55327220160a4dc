# Notes

## Open questions
- **May a season's small assets be kept in a permanent pack that would otherwise be unchanged?** This
  assumes not, since players would have to download it. So a new pack of their season is only compared
  with the permanent packs that are new or rebuilt.

## Rules that must always hold
1. Every asset that a level needs is in exactly one pack.
2. No pack is over the size limit.
3. A permanent level never depends on a seasonal pack, and a seasonal level never depends on a pack
   of another season, even if their dates overlap, since dates get changed.
4. The reported download is exactly the total size of all new or changed packs, and the preview and
   the manifest give each pack's true status and size.
5. No file is lost, altered or made up, and the current pack folders are never written to. Only a
   needed asset's spare, identical copies are dropped. A file that no level lists stays in each pack
   that has it, and is added to no other.
6. What's staged is the arrangement that was approved, whole, or nothing.
7. If the current packs already keep rules 1 to 3, moves are only proposed when they're estimated
   to save more than they cost.
8. No move puts a file where it would clash with another on a disk that ignores case.

## Other rules
- The current pack folders are what players have. The reported download is that of the moves alone,
  and a needed asset that's in no pack is an error.
- Files that nothing needs aren't deleted, even once their season is over. The estimate still assumes
  that the studio deletes an asset when it expires.
- One expiry alone doesn't move a file, since that would only bring the same download forward.
- Permissions don't count as contents, for a pack's status or for the approval code. So a file that's
  made executable after the preview is staged that way.
- Contents are compared by size and SHA-256. A pack that's only renamed counts as new, and one that's
  removed costs nothing. Sizes are those of the files, with no compression or headers.
- A needed asset with identical copies in several packs keeps one. A pack is only rebuilt for that
  if it leaves another as it is. The choice is greedy, so it's not always the cheapest repair.
  Copies that differ are refused. The pack that's left isn't then rebuilt just because its small
  seasonal assets could join one that's downloaded anyway.
- When a pack is rebuilt, assets that several seasons need go to permanent packs.
- A season's total in a rebuilt pack leaves out the spare copies that are dropped from it. If it's
  under the pack cost, the busy assets may get a pack while the stable ones stay, if that costs less.
- A rebuilt pack's name stays with the files that no level lists, or else with its largest part of
  the same season. New packs are named `permanent.N` or `SEASON.N`.
- A file over the limit is refused, as is a pack whose unlisted files are over it by themselves, and
  a `--budget` that's less than the cheapest repairs that the search finds.
- A season's name has only letters, digits, `-` and `_`, and isn't `permanent`. Case is ignored when
  a pack is named after it. A season that lists a level or a pack that doesn't exist is refused, as
  is a pack that two seasons own.
- A season's first and last days are both included, and it doesn't recur unless its dates say so.
- Today is the date in UTC. Edits after it, and edits of files that are in no pack, are ignored.
- Hidden names beside the pack folders are skipped, and other loose files there are refused. So are
  links and special files in a pack.
- To find clashes, each name in a path is compared as new packs' names are. Besides case, that ignores
  whitespace at either end, and whether an accented letter is written as one character or two.
- Staging never replaces a folder. It keeps executable files executable, but doesn't keep files'
  times, or empty folders inside a pack.
- If the copies of a duplicate differ in being executable, the one that stays in its pack decides.
  If none stays, the one in the last pack by name does.
- If staging succeeds but its last line can't be printed, it exits with 1 and the folder stays.
- An approval code doesn't expire. It plans from its preview's date.
