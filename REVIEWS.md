# Reviews

## 2027-01-08, after pins
**No bug was found.**

### What was tried
- 20,000 random games with seasons, duplicates, pins and shipped packs were previewed under several
  budgets, and staged unless they were refused. A separate script checked the rules, the pins and the
  download from the staged files. None panicked, and no budget was refused that another run had met.
- On 30,000 more, reversing the lists' rows changed no plan, nor did shipping the current packs. Pins
  changed no estimate without the moves. The search missed some cheaper plans, as README.md says it may.
- Odd paths (quotes, commas, line ends, backslashes, bytes that aren't UTF-8, 300 folders deep), odd or
  broken CSV, a list from a pipe, and the edges of sizes, dates and `--days`.
- Staging through links and `..`, four times at once, with a file edited meanwhile, and again after
  being killed. The folder was always whole or missing.
- Up to 200,000 files, 2,000 packs, 365 seasons, and lists of 3 million rows.

### For the owner to decide
Each was seen, and could hurt. None counts as a bug, since it's a stated rule or a usual convention.

1. **Should a second `--pins` be refused, or add to the first?** Only the last is read, with no warning.
   In example/, with `config/prices.txt` in p1 and `art/pumpkin.txt` in p2, `--pins p1 --pins p2` moves
   prices.txt out of base. The only hint is that the note counts 1 pin. No page mentions this.
2. **Should a hidden folder among the packs get a note?** With `packs/base/a` and `packs/.boot/b`, where
   no level lists b, staging succeeds without `.boot`, and the preview never names it. Empty folders
   inside a pack are dropped as quietly.
3. **Should a pack that's renamed only in case be refused?** With `Base` shipped and `base` current, the
   plan calls `base` new and `Base` removed. On a disk that ignores case, an updater that downloads
   and then drops would delete the pack that it has just fetched.
4. **Should a duplicate keep its executable bit if any copy has it?** With identical `a/run` and
   `b/run`, of which only b's is executable, and a the larger pack, the one that's staged can't be run.
5. **Should a budget's refusal name the pin that causes it?** If a pinned 10-byte asset is added to a
   shipped 1,000-byte pack, `--budget 100` is rightly refused, but the message only says that the
   cheapest repairs take 1,010 bytes.
6. **Does a very dense history have to be fast?** 50,000 files with 1,000 random edits a day for 3,000
   days took nearly 9 minutes to preview with `--days 3660`. That seems beyond a real studio: 200,000
   files with 300 edits a day for three years took 16 seconds.
