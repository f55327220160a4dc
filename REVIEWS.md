# Reviews

Nothing here is still open. The bug is fixed, and so are questions 1, 2, 3 and 7, though empty folders
inside a pack still get no note. On the others, the owner decided that the program stays as it is.

## 2027-01-08, after pins
**No bug was found.**

### What was tried
- 20,000 random games with seasons, duplicates, pins and shipped packs were previewed under several
  budgets, and staged unless they were refused. A separate script checked the rules, the pins and the
  download from the staged files. None panicked, and no budget was refused that another run had met.
- On 30,000 more, reversing the lists' rows changed no plan, nor did shipping the current packs. Pins
  changed no estimate without the moves. The search missed some cheaper plans, as README.md says it may.
- Odd paths (quotes, commas, line ends, backslashes, bytes that aren't UTF-8, 300 folders deep), odd or
  broken CSV, a list from a pipe, and the edges of sizes, dates and `--days`.
- Staging through links and `..`, four times at once, with a file edited meanwhile, and again after
  being killed. The folder was always whole or missing.
- Up to 200,000 files, 2,000 packs, 365 seasons, and lists of 3 million rows.

### For the owner to decide
Each was seen, and could hurt. None counts as a bug, since it's a stated rule or a usual convention.

1. **Should a second `--pins` be refused, or add to the first?** Only the last is read, with no warning.
   In example/, with `config/prices.txt` in p1 and `art/pumpkin.txt` in p2, `--pins p1 --pins p2` moves
   prices.txt out of base. The only hint is that the note counts 1 pin. No page mentions this.
2. **Should a hidden folder among the packs get a note?** With `packs/base/a` and `packs/.boot/b`, where
   no level lists b, staging succeeds without `.boot`, and the preview never names it. Empty folders
   inside a pack are dropped as quietly.
3. **Should a pack that's renamed only in case be refused?** With `Base` shipped and `base` current, the
   plan calls `base` new and `Base` removed. On a disk that ignores case, an updater that downloads
   and then drops would delete the pack that it has just fetched.
4. **Should a duplicate keep its executable bit if any copy has it?** With identical `a/run` and
   `b/run`, of which only b's is executable, and a the larger pack, the one that's staged can't be run.
5. **Should a budget's refusal name the pin that causes it?** If a pinned 10-byte asset is added to a
   shipped 1,000-byte pack, `--budget 100` is rightly refused, but the message only says that the
   cheapest repairs take 1,010 bytes.
6. **Does a very dense history have to be fast?** 50,000 files with 1,000 random edits a day for 3,000
   days took nearly 9 minutes to preview with `--days 3660`. That seems beyond a real studio: 200,000
   files with 300 edits a day for three years took 16 seconds.

## 2027-01-08, a second look
**One bug was found.** It's rare, and loses nothing, and the reported download is still exact.

### Bug: an unchanged pack is downloaded just to take a season's small asset
In an empty folder, with bash, where `repack` is tmp/main:

    mkdir -p packs/base packs/shop
    truncate -s 100000 packs/base/atlas
    truncate -s 50 packs/base/banner packs/shop/prices
    truncate -s 200 packs/shop/badge
    printf '%s\n' level,asset town,atlas town,prices rink,banner rink,badge > levels.csv
    printf '%s\n' date,asset 2026-0{3,4,5}-01,{banner,prices} > history.csv
    echo '[{"name": "winter", "levels": ["rink"],
      "dates": [{"from": "2027-12-01", "to": "2028-01-31"}]}]' > seasons.json
    repack preview --packs packs --levels levels.csv --history history.csv \
      --seasons seasons.json --limit 1MB --today 2027-01-08

- **The right answer** moves banner to a new pack, such as winter.1, and leaves shop unchanged: 100,050
  bytes now and 800 later. Banner is under the default pack cost, and NOTES.md says "A season's small
  assets never go into a permanent pack that would otherwise be unchanged", which the owner settled in
  the ticket on releases.
- **The program** moves banner into shop, which gives up nothing and needs no repair: 100,300 bytes now
  and 900 later, with one pack fewer. Stage makes that arrangement. Shop is unchanged if banner is
  pinned or has no edits, so it's only downloaded for banner. Pinning badge, which doesn't move, gives
  the right answer.

It also happens with `--shipped`, and to a seasonal pack. In another empty folder:

    mkdir -p packs/winter packs/extra shipped
    truncate -s 10 packs/winter/a packs/extra/news
    truncate -s 1 packs/winter/b
    truncate -s 20 packs/winter/c packs/extra/map
    cp -r packs/winter shipped
    printf '%s\n' level,asset town,map rink,{a,b,c,news} > levels.csv
    printf '%s\n' date,asset 2026-0{3,4}-01,{a,news} 2026-05-01,{b,news} > history.csv
    echo '[{"name": "winter", "levels": ["rink"],
      "dates": [{"from": "2027-01-01", "to": "2028-01-31"}]}]' > seasons.json
    repack preview --packs packs --shipped shipped --levels levels.csv --history history.csv \
      --seasons seasons.json --limit 200 --pack-cost 40 --today 2027-01-08

README.md lets news join a pack of its season "that players are downloading anyway", and winter is
unchanged if news is pinned. So news should get a new pack. The program's only move is news into winter.

### What was tried
- 5,000 random games were each followed through eight releases, where the staged packs were edited and
  became the next run's, with seasons, pins, duplicates and budgets. None panicked or hung. In 16 of
  those 40,000 plans, a pack that had been unchanged took assets in and gave none up, as above.
- For each plan, a separate script checked the staged files, the download, both estimates against a
  day-by-day model, and that a season's large assets go to its packs. All agreed. In games without
  duplicates, no budget was refused that sparing could have met. In 13 plans, undoing one pack's moves
  was cheaper, by no more than the pack cost, which a greedy search may miss.
- Large games of uneven file sizes: 10,000 packs that share 5,000 duplicates, one pack of 200,000 files
  with `--pack-cost 0`, and releases of 2,000 packs with 52 seasons. No preview took over 15 seconds.
- A file over 4 GiB was staged intact. Staging with too few open files, or a limit on file size, failed
  and left nothing behind. Also odd JSON, odd spellings of `--out`, and private and setuid files.

### For the owner to decide
Each was seen, and could hurt, but none breaks a stated rule. The six above are still open.

7. **Should a second `--levels` be refused too?** As with `--pins`, only the last is read. In example/,
   with town's rows in one file and the other levels' in a second, the plan leaves art/font.txt in
   winter, though the permanent town needs it. The only hint is the note on files that no level lists.
8. **Should the approval code cover which packs changed?** A preview against shipped packs where only
   `a` differs gave a code that staged against others where only `b` differs, as both are 4 bytes. The
   manifest then has the opposite statuses from the approved preview. The ticket defines the code so.
9. **Should a pin in a seasonal pack get a warning?** If no level lists the pinned `boot`, it's accepted
   in `winter.core`, which is seasonal by its name, though start-up code would open it all year.
10. **Should edits dated after today get a note?** With 2062 typed for 2026 in example/history.csv, the
    busy prices.txt stays in base. The only hint is the count of days that are replayed.
