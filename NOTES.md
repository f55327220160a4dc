# Notes

## Rules that must always hold
1. Every asset that a level needs is in exactly one pack.
2. No pack is over the size limit.
3. A permanent level never depends on a seasonal pack, and a seasonal level never depends on a pack
   of another season, even if their dates overlap, since dates get changed.
4. The reported download is exactly the total size of all new or changed packs, and the preview and
   the manifest give each pack's true status and size. Both compare with what players have: the
   `--shipped` packs, or else the current ones.
5. No file is lost, altered or made up, and the current and shipped folders are never written to.
   Only a needed asset's extra, identical copies are dropped. A file that no level lists stays in each
   pack that has it, and is added to no other.
6. What's staged is the arrangement that was approved, whole, or nothing.
7. If the current packs already keep rules 1 to 3 and the budget, moves are only proposed when the
   download plus the estimate is less with them than without.
8. No move puts a file where it would clash with another on a disk that ignores case.
9. A player who has the shipped packs, downloads those called new or changed, and drops those called
   removed, has exactly the staged packs, with the current version of every file.
10. No preview lists a move of a pinned file. It's staged in each pack that had it, and in no other.
11. No list or folder of packs is silently replaced by another. Giving `--packs`, `--shipped`,
    `--levels`, `--history`, `--seasons` or `--pins` more than once is a wrong command line.
12. No staged pack's name differs only in case from another in the manifest.
13. Players never download a pack that they already have just because it took in other packs' assets.
    That includes a pack that gives up just its added assets, since it's then as they have it.

## Other rules
These are the ones that neither SPEC.md nor README.md gives.

### Reading
- A needed or pinned asset that's in no current pack is refused, even if it has shipped.
- A CSV list with no rows still needs its heading.
- Loose files beside the pack folders are refused unless they're hidden. So are links and special
  files in a pack, hidden or not.
- A file over the limit is refused, as is a pack whose unlisted files are over it by themselves.
- A season's name has only letters, digits, `-` and `_`, and isn't `permanent`. Case is ignored when
  a pack is named after it. A season that lists a level or a pack that doesn't exist is refused, as
  is a pack that two seasons own.
- A season's first and last days are both included, and it doesn't recur unless its dates say so.
- Edits after today, and edits of files that are in no pack, are ignored.

### Comparing
- Permissions don't count as contents, for a pack's status or for the approval code. So a file that's
  made executable after the preview is staged that way.
- Sizes are those of the files, with no compression or headers.
- Shipped and current packs are matched by their exact names, so one that's only renamed is new. One
  that's only in the shipped folder is shown with the season that it's named after, if any.
- Finding clashes and naming new packs ignore more than case: also whitespace at either end of a name,
  and whether an accented letter is written as one character or two.

### Arranging
- A `--budget` that's less than the cheapest repairs that the search finds is refused. If the download
  is within it with nothing moved, but other repairs take it over, packs are spared to make room, and
  `the download is over the budget` isn't listed.
- A pack isn't spared if its shipped self is over the limit or out of season.
- A needed asset with identical copies in several packs keeps one, and copies that differ are refused.
  A pack that loses its copy is rebuilt, unless it's spared, which just drops an added copy. It's only
  rebuilt for that if it leaves another as shipped, and that one isn't then rebuilt just because its
  small seasonal assets could join a pack that's downloaded anyway. The choice is greedy, so it's not
  always the cheapest repair.
- If a dropped copy was an added asset, the copy that's kept counts as another pack's for rule 13.
- A rebuilt pack is arranged around its pinned and unlisted files alike, and its name stays with them,
  or else with its largest part of the same season. The search is greedy, so pinning an asset that
  would have stayed anyway can change other moves.
- A season's total in a pack leaves out the copies that are dropped from it, and in a spared pack the
  assets that have shipped. If it's under the pack cost, the busy assets may get a pack while the
  stable ones stay, if that costs less.
- When a pack is rebuilt, assets that several seasons need go to permanent packs.
- One expiry alone doesn't move a file, since that would only bring the same download forward.
- The estimate assumes that the studio deletes an asset when it expires, though the program never does.

### Previewing and staging
- The note on hidden folders comes just after the count of days, and names the first in order of name.
- An empty pack folder is staged as it is, and takes no assets, even if it's new or changed.
- If the copies of a duplicate differ in being executable, the one that stays in its pack decides.
  If none stays, the one in the last pack by name does.
- If staging succeeds but its last line can't be printed, it exits with 1 and the folder stays.
