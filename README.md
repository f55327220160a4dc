# repack

A game's assets ship in packs, and players download a whole pack again whenever any file in it
changes. `repack` is a command that helps a studio keep those updates small. It proposes moves that
separate frequently edited or expiring assets from stable ones, and compares the download that they
cause now with the estimated savings later. Once you approve, it stages the new arrangement, which
means that it copies it to a new folder for your build. It never changes your own packs.

## Try it

From the project's top folder, build the program and preview the example game:

    stet build
    cd example
    options="--packs packs --levels levels.csv --history history.csv --seasons seasons.json --limit 4kB"
    ../tmp/main preview $options --today 2027-01-07

It prints:

    Repairs that the rules require
      pack winter is seasonal, but has assets that are needed at other times

    Moves
      Asset              From    To           Bytes  Outlook
      art/pumpkin.txt    base    halloween.1    500  2 edits, expires after 2027-11-05
      config/prices.txt  base    permanent.1     75  5 edits
      art/font.txt       winter  base           100  stable

    Packs
      Pack         Season     Status     Files  Bytes  Later bytes
      base         -          changed        2  3,100            0
      halloween.1  halloween  new            1    500          500
      music        -          unchanged      1  2,000            0
      permanent.1  -          new            1     75          375
      winter       winter     changed        1    750            0

    Notes
      Days with edits that the estimate replays: 6

    Downloads
      Download now, for all new or changed packs          4,425 bytes   4.4 kB
      Estimate for the next 365 days, without the moves  24,025 bytes  24.0 kB
      Estimate with the moves                               875 bytes
      Estimated later saving                             23,150 bytes  23.1 kB
      Estimated net saving                               18,725 bytes  18.7 kB

    Approval code: 2027-01-07-229adaf8804ee4d9

To approve that, give the code to `stage`, with the same options:

    ../tmp/main stage $options --approve 2027-01-07-229adaf8804ee4d9 --out ../tmp/staged

That prints:

    Staged 5 packs in ../tmp/staged. Players will download 4,425 bytes.

Both commands exit with 1 if they refuse an input or a file fails, and with 2 for a wrong command line.

## What you give it

| Option | What it is |
|-|-|
| `--packs` | This folder has a folder for each current pack. An asset is named by its path inside its pack, such as `art/town.txt`. |
| `--levels` | This CSV file says which assets each level needs, in the columns `level` and `asset`. Files that no level lists stay in their packs. |
| `--history` | This CSV file has the columns `date` and `asset`, and a row for each time that a change shipped. Each date counts as one update. |
| `--seasons` | This JSON file is like [example/seasons.json](example/seasons.json), or is `[]`. A level that no season lists is permanent. A pack is seasonal if a season lists it in `packs`, or if it's named after one, as `winter` and `winter.2` are. Other packs are permanent. |
| `--limit` | This is the largest that a pack may be, such as `200MB` or `2GiB`. |

The rest are optional.

| Option | What it is |
|-|-|
| `--shipped` | This folder has the packs that players have, if they aren't the current ones. See [Planning a release](#planning-a-release). |
| `--pins` | This CSV file lists the files that have to stay in their packs, in the column `asset`. See [Pinning assets](#pinning-assets). |
| `--budget` | This is the most that players may have to download now. |
| `--pack-cost` | The **pack cost** is what moves have to save for each new pack, unless they're repairs. Lower it for more and smaller packs. By default it's 10% of the limit or 1% of the game, whichever is less. |
| `--days` | This is how far the estimate looks back, and so ahead. By default it's 365. |
| `--today` | This is the date that a preview plans from. By default it's today's date in UTC. |

Each list and each folder of packs may be given only once, even with the same value. If you repeat
any other option, including `--out`, the last one counts.

## What it proposes

Some moves are **repairs**, which are made even if they save nothing. They put every needed asset in
exactly one pack, bring every pack within the limit, and take out of a seasonal pack any asset that's
needed at other times. Other moves are only proposed if they're estimated to save more than they cost.

Once one file leaves a pack, players have to download the rest again, so the rest can move for free.
A pack is therefore either **left** with the files that it has, or **rebuilt**, which means that its
files are sorted afresh by when they change and which season needs them. They may stay, join another
pack that's downloaded anyway, or get a new pack, named `permanent.N` or `SEASON.N`.

A pack that's just as players have it, and gives up none of its files, takes none in, even to save a
pack cost.

## The estimate

The estimate is for one player who takes every update, if the coming days repeat the edits of the
days just past. A seasonal asset leaves its pack after its last listed day. If that's 30 days away,
it's expected to have at least as many edits until then as it had in the last 30. A change to a
seasonal pack waits until its season is open. Since files with no history get edited too, a one-off
edit is also charged to the next file by path that has had none and is only in that pack, if there
is one. That can lower the estimated saving, but never raise it.

It tends to be hopeful. On generated games, the saving in a fresh year fell short of it by up to 10%
of the download without the moves, so doubt a saving that's smaller than that. The search is greedy,
and may miss a better arrangement.

## Staging

Staging makes a new folder, and never replaces one. It has every pack under `packs/`, ready to build
and to be the next run's `--packs`. Its `manifest.json` gives each pack's season, size and status:
new, changed, unchanged or removed.

An approval code doesn't expire, since staging plans from its preview's date. If a file's contents or
the plan has changed since the preview, the code is refused.

Staging keeps executable files executable, but doesn't keep files' times. It leaves out empty folders
inside a pack, and hidden names beside the packs, such as `.git`. The preview's notes count the hidden
folders directly in `--packs`, without reading them, and don't mention the rest.

## Planning a release

If you've edited, added or deleted files since the last release, give both commands `--shipped` with
that release's packs. The preview then begins with the changes since shipping, and also shows the
download if nothing is moved. Each status and download is measured against the shipped packs. They're
only compared, and never written to, so they needn't match the lists or keep any rule.

A pack that's changing anyway is rebuilt for free, apart from the pack cost. There's also a third
choice. A pack's **added assets** are those that it has now, but didn't ship with. If they're its only
change, levels need them all, and none is pinned, it can be **spared**: just those leave, so it's
unchanged. They join a pack that's downloaded anyway, or get new ones, which several spared packs may
share. A pack that gives up just its added assets takes no others in.

Each pack is left, spared or rebuilt, whichever costs least in download, estimate and pack costs, and
ties go in that order.

`--budget` covers the whole download. If that's over it with nothing moved, sparing enough packs is a
repair. The approval code ends with the download in bytes, and is refused if that has changed, or if
only one of the two runs had `--shipped`.

## Pinning assets

If your code opens an asset straight from a named pack, list its exact path in a `--pins` file, and
give that to both commands. It stays where it is in `--packs`, and the other assets are arranged
around it. Its pack may still be rebuilt or take others in, and the name stays with the pinned files,
even if that moves the larger part. The preview's notes count the pins. They don't change the estimate
or the approval code for any given moves.

A pin is refused if it names no file in the current packs. So are pins that stop a repair: one on a
needed asset that's in several packs, or in a seasonal pack though it's needed at other times, and
those that keep a pack over the limit. Make that repair by hand, or take the pin out.

## Where seasonal assets go

When a permanent pack is rebuilt, its assets that only one season needs are added up, season by
season. If they come to at least the pack cost, they go to that season's packs. If they come to less,
they only get a new pack of their season where that saves more than the pack cost over keeping them
in a permanent pack. Otherwise they're arranged like permanent assets, or join a pack of their season
that players are downloading anyway. A pack that they don't get isn't counted against the rebuild.
Assets that have to leave another season's pack go to their own season's, however small they are.
The assets that leave a spared pack follow the same rules. A pinned asset stays, and doesn't count
toward its season's total.

## Names that clash

Some players' disks ignore case, so names have to differ by more than that.

Two files clash if their paths differ only in case, or if, ignoring case, one's path is a folder of
the other's, as with `ui/Map` and `UI/map/north`. They may be in one pack or in two. If a level needs
either, the game is refused. Folders may differ only in case, and lists name assets by exact paths.

A game is also refused if a current pack's name, even an empty one's, differs only in case from
another current pack's or from a shipped pack's. Two such packs that are only in the shipped folder
are accepted, since both go.

## How long it takes

On a game of 200,000 small files, a preview takes about 5 seconds and staging about 15. Both read
every file, so large games take as long as the disk does. The search's time grows with the square of
the number of new packs, and is about 15 seconds for 16,000 of them. Small assets of 100 seasons, each
ending on its own day, can double a preview's time. With `--shipped`, those files are read too, and
the search's time also grows with the square of the number of changed packs: 4,000 add about 20 seconds.

## What's proved, and what's tested

These rules are **checked on every run**, before anything is shown or staged. It's proved that the
check matches the rules, and that no plan can skip it.

- Every needed asset is in exactly one pack, and no pack is over the limit.
- A permanent level never depends on a seasonal pack, nor a seasonal level on another season's.
- The plan alters no file and makes none up. It loses none, apart from the extra, identical copies of
  a needed asset.
- A file that's pinned, or that no level lists, stays in each pack that has it, and is added to no
  other.
- No staged pack's name differs only in case from another in the manifest.
- No pack takes in other packs' assets if, without them, it would be just as players have it.
- The plan's download is within `--budget`.
- If the current packs keep the first two rules and the budget, the plan either leaves them alone, or
  its download plus its estimate is less than with nothing moved.

These are **proved**:

- Those rules are checked against the packs, levels and seasons that were read, and the `--limit` and
  `--budget` that you gave.
- No row of the levels file is skipped, and each level has exactly the seasons that list it. So if a
  level needs an asset from a season's pack, that season lists the level and no other does.
- The pins are exactly the paths in the pins file's rows, and there are none without `--pins`.
- The check for mistyped pins fails just when a row names no file in the current packs.
- No row of the preview's Moves table is for a pinned file.
- A pack is seasonal exactly when a season lists it, or it's named after one.
- No needed asset clashes with another file, before or after a plan's moves, and the check for that
  refuses only games that have such a clash.
- The check of packs' names fails just when a current one differs only in case from another current
  or shipped one.
- A plan's download is exactly the total size of its new or changed packs, compared with the shipped
  packs if you gave any, and otherwise with the current ones. So is the download if nothing is moved.
- The manifest and the preview's Packs table give each shipped, current or staged pack once, with its
  true season, status and size. The new and changed packs add up to the download that both report.
- A player who has the shipped packs, downloads those called new or changed, and drops those called
  removed, has exactly the plan's packs.
- The source that's chosen for each staged file is a current pack that has it, with the same contents.
  A pinned file's source is its own pack.
- Only staging writes files, and it only starts once your approval code has passed its check.
- With `--shipped`, a code only passes if it ends with the plan's download. A code that ends with a
  download never passes without `--shipped`. The rest of that check is only tested.

The proofs start once the folders, the lists and the command line have been read. They stop before
the preview's tables are laid out and printed, and before anything is copied or saved. They take two
files to be the same if their sizes and SHA-256 digests are, and don't promise that there's a plan.
They don't cover permissions, empty folders inside a pack, or hidden names beside the packs.

These are **only tested**:

- The folders, lists and options are read correctly, and refused if they're wrong or given twice.
- A path is split into its names, and names of files or packs are compared as if case were ignored.
- The search finds a plan, and a useful one, and rebuilds no pack without a reason.
- The right packs are spared, and sparing meets a budget that covers the added assets.
- Pins are only said to stop a repair if no arrangement could keep them.
- Pins change no estimate, and pinning a file that no level lists changes no move.
- Seasonal assets go where this page says, and small ones only get a pack that pays.
- The estimate agrees with a day-by-day model, and uses your history, `--days` and `--today`.
- An approval code is refused once a file's contents or the moves have changed.
- The rest of the preview is right, including its changes since shipping, its notes and its list of
  moves. On generated games, making the listed moves has to give exactly the staged files.
- Staging copies the plan, stays out of the current and shipped packs, and leaves a whole folder or
  none after a crash or a power cut. Each file's digest is checked again as it's copied.
