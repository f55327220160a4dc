# Notes

## Rules that must always hold
1. Every asset that a level needs is in exactly one pack.
2. No pack is over the size limit.
3. A permanent level never depends on a seasonal pack, and a seasonal level never depends on a pack
   of another season, even if their dates overlap, since dates get changed.
4. The reported download is exactly the total size of all new or changed packs, and the preview and
   the manifest give each pack's true status and size. Both compare with what players have: the
   `--shipped` packs, or else the current ones.
5. No file is lost, altered or made up, and the current and shipped folders are never written to.
   Only a needed asset's extra, identical copies are dropped. A file that no level lists stays in each
   pack that has it, and is added to no other.
6. What's staged is the arrangement that was approved, whole, or nothing.
7. If the current packs already keep rules 1 to 3 and the budget, moves are only proposed when the
   download plus the estimate is less with them than without.
8. No move puts a file where it would clash with another on a disk that ignores case.
9. A player who has the shipped packs, downloads those called new or changed, and drops those called
   removed, has exactly the staged packs, with the current version of every file.
10. No preview lists a move of a pinned file. It's staged in each pack that had it, and in no other.
11. No list or folder of packs is silently replaced by another. Giving `--packs`, `--shipped`,
    `--levels`, `--history`, `--seasons` or `--pins` more than once is a wrong command line.
12. No staged pack's name differs only in case from another in the manifest.
13. Players never download a pack that they already have just because it took in other packs' assets.
    That includes a pack that gives up just its added assets, since it's then as they have it.

## Other rules
- A needed asset that's in no current pack is an error, even if it has shipped.
- An empty `--shipped` folder means that nothing has shipped. A missing one is an error.
- Shipped and current packs are matched by their exact names. A pack that's only in the shipped folder
  is shown with the season that it's named after, if any.
- A pack isn't spared if its shipped self is over the limit or out of season. An added asset that's a
  copy of one that stays in another pack is just dropped.
- When a pack is spared, only the assets that leave count toward a season's total. So one small new
  badge is small, however much of its season has shipped in that pack.
- If the download is within `--budget` with nothing moved, but other repairs take it over, packs are
  spared to make room, and `the download is over the budget` isn't listed.
- A pack isn't spared if one of its added assets is pinned. Pins on its shipped assets don't matter.
- A pin is an exact path in the current packs, and one that names no file there is refused, even if
  it has shipped. A pins file with no rows still needs its heading, as the other lists do.
- Pins that can't be kept along with rules 1 to 3 are refused with exit 1.
- Pins don't change the estimate for an arrangement, and only count in the approval code through the
  moves that they lead to. Pinning a file that no level lists changes no move.
- The search arranges a pack around its pinned assets as it does around files that no level lists.
  It's greedy, so pinning an asset that would have stayed anyway can change other moves.
- A pack that loses a duplicate is rebuilt, unless it's spared. If that was an added asset, the copy
  that's kept counts as another pack's for rule 13.
- An empty pack folder is staged as it is, and takes no assets, even if it's new or changed.
- Files that nothing needs aren't deleted, even once their season is over. The estimate still assumes
  that the studio deletes an asset when it expires.
- One expiry alone doesn't move a file, since that would only bring the same download forward.
- Permissions don't count as contents, for a pack's status or for the approval code. So a file that's
  made executable after the preview is staged that way.
- Contents are compared by size and SHA-256. A pack that's only renamed counts as new, and one that's
  removed costs nothing. Sizes are those of the files, with no compression or headers.
- A needed asset with identical copies in several packs keeps one. A pack is only rebuilt for that
  if it leaves another as shipped. The choice is greedy, so it's not always the cheapest repair.
  Copies that differ are refused. The pack that's left isn't then rebuilt just because its small
  seasonal assets could join one that's downloaded anyway.
- When a pack is rebuilt, assets that several seasons need go to permanent packs.
- A season's total in a rebuilt pack leaves out its pinned assets, and the extra copies that are
  dropped from it. If it's under the pack cost, the busy assets may get a pack while the stable ones
  stay, if that costs less.
- A rebuilt pack's name stays with its pinned files and those that no level lists, or else with its
  largest part of the same season. New packs are named `permanent.N` or `SEASON.N`.
- A file over the limit is refused, as is a pack whose unlisted files are over it by themselves, and
  a `--budget` that's less than the cheapest repairs that the search finds.
- A season's name has only letters, digits, `-` and `_`, and isn't `permanent`. Case is ignored when
  a pack is named after it. A season that lists a level or a pack that doesn't exist is refused, as
  is a pack that two seasons own.
- A season's first and last days are both included, and it doesn't recur unless its dates say so.
- Today is the date in UTC. Edits after it, and edits of files that are in no pack, are ignored.
- Hidden names beside the pack folders are skipped, and other loose files there are refused. So are
  links and special files in a pack.
- The note on hidden folders comes just after the count of days, and names the first in order of name.
  Hidden files and links don't count, nor does anything in `--shipped`. With none, there's no note.
- To find clashes, packs' names and each name in a path are compared as new packs' names are. Besides
  case, that ignores whitespace at either end, and whether an accented letter is written as one
  character or two.
- Staging never replaces a folder. It keeps executable files executable, but doesn't keep files'
  times, or empty folders inside a pack.
- If the copies of a duplicate differ in being executable, the one that stays in its pack decides.
  If none stays, the one in the last pack by name does.
- If staging succeeds but its last line can't be printed, it exits with 1 and the folder stays.
- An approval code doesn't expire. It plans from its preview's date.
