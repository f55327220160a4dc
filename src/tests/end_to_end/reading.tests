// Reading the lists and the folders of packs, and what is beside the packs.
import server/scenarios { CommandResult, run_command, write_file }
import ./commands { code_of, refused, run_preview_command, stage_command }
import ./files { is_folder }
import ./setups { with_game, with_hat_and_lamp, with_release }

test "a mistake in an input names its file" with scenarios {
  with_game(() => {
    write_file("history.csv", "date,asset\nyesterday,rules\n")
    expect run_preview_command()
      == refused("history.csv: date: must be a date, such as 2026-01-02, on line 2")
    scenarios.remove_file("levels.csv")
    expect run_preview_command() == refused("levels.csv: no such file or folder")
  })
}

test "a loose file among the packs is refused" with scenarios {
  with_game(() => {
    write_file("packs/stray", "x")
    expect run_preview_command() == refused("packs/stray isn't a pack folder")
  })
}

test "the shipped folder is read as the current one is, and may be empty" with scenarios {
  with_game(() => {
    extra = "--limit 1kB --shipped shipped"
    expect run_preview_command(extra) == refused("shipped: no such file or folder")
    write_file("shipped/stray", "x")
    expect run_preview_command(extra) == refused("shipped/stray isn't a pack folder")
    scenarios.remove_file("shipped/stray")
    expect run_preview_command(extra).stdout.ends_with("-1725\n")
  })
}

test "the notes count the hidden folders beside the current packs" with scenarios {
  packs = "base: atlas=1000 credits=20"
  with_release("{packs}; .attic: config=1", packs, () => {
    for path in [".git/config", ".boot/config", ".DS_Store"] { write_file("packs/{path}", "c") }
    stdout = """
      Changes since shipping
        none

      Moves
        none

      Packs
        Pack  Season  Status     Files  Bytes  Later bytes
        base  -       unchanged      2  1,020            0

      Notes
        Days with edits that the estimate replays: 0
        Hidden folders beside the packs, not staged: 2, such as .boot
        Files that no level lists, left in their packs: 1, such as credits

      Downloads
        Download now, for all new or changed packs         0 bytes
        Download now, if nothing is moved                  0 bytes
        Estimate for the next 365 days, without the moves  0 bytes
        Estimate with the moves                            0 bytes
        Estimated later saving                             0 bytes
        Estimated net saving                               0 bytes

      Approval code: 2027-01-07-f329616eb7d00398-0

      """
    expect run_preview_command("--limit 3000 --shipped shipped") == CommandResult { stdout }
  })
}

table EntryName | text: Str {
  git           | ".git"
  boot          | ".boot"
  upper         | ".Trash"
  dots          | "..old"
  plain         | "extras"
  dotted        | "extras.old"
}

type EntryKind = folder | empty_folder | unreadable_folder | file
data TopEntry { name: EntryName, kind: EntryKind, is_shipped: Bool }

// One that isn't hidden would be refused if it were a file or unreadable, so it's then a folder.
fn write_entry(entry: TopEntry) {
  path = "{if entry.is_shipped { "shipped" } else { "packs" }}/{entry.name.text}"
  is_hidden = entry.name.text.starts_with(".")
  if is_hidden and entry.kind == :file { return write_file(path, "x") }

  write_file("{path}/config", "x")
  if entry.kind == :empty_folder { scenarios.remove_file("{path}/config") }
  if is_hidden and entry.kind == :unreadable_folder {
    scenarios.main_host().edit_disk(fake => fake.denied.push("{path}/config"))
  }
}

test "each folder among the current packs is staged or noted, and a noted one changes nothing else" (
  drawn: List<TopEntry>,
) with scenarios {
  set_time_limit(120s)
  entries = Map.of(drawn, entry => ((entry.name, entry.is_shipped), entry)).values()
  options = "--limit 4000 --shipped shipped"
  with_hat_and_lamp(() => {
    for entry in entries.filter(each => not each.name.text.starts_with(".")) { write_entry(entry) }
    shown = run_preview_command(options)
    for entry in entries.filter(each => each.name.text.starts_with(".")) { write_entry(entry) }

    expect run_command(stage_command(options, code_of(shown))).exit_code == 0

    var stdout = copy shown.stdout
    left_out = EntryName.all
      .map(name => "{name.text}")
      .filter(name => is_folder("packs/{name}") and not is_folder("out/packs/{name}"))
    if left_out.min() is some(first) {
      note = "Hidden folders beside the packs, not staged: {left_out.size}, such as {first}"
      stdout = stdout.replace("replays: 0\n", "replays: 0\n  {note}\n")
    }

    expect run_preview_command(options) == CommandResult { stdout }
  })
}
