// Which approval codes are refused.
import server/scenarios { run_command, write_file }
import /src/samples { in_months, long_winter, next_winter, this_winter }
import ./commands { approved_command, code_of, expect_stale, run_preview_command, stage_command }
import ./files { write_history, write_levels, write_pins, write_winter }
import ./setups {
  boot_packs, hat_and_lamp_command, levels_csv, pinned_options, with_game, with_hat_and_lamp,
  with_packs, with_pinned_game, with_release,
}

test "a code isn't accepted once the plan would differ" with scenarios {
  with_game(() => {
    var command = approved_command()
    match each(0..6) {
      0 => write_file("packs/music/theme", "M".repeat(500))
      1 => write_file("packs/music/extra", "")
      2 => write_file("levels.csv", levels_csv + "\ntown,art/snow")
      3 => write_file("history.csv", "date,asset\n")
      4 => write_file("seasons.json", "[]")
      else => command = command.replace("1kB", "900")
    }

    expect_stale(command)
  })
}

test "every digit of a code counts, and one that's cut short is a wrong command line"
    with scenarios {
  with_game(() => {
    command = approved_command()
    end = command.size - " --out out".size
    for at in (end - 16)..end {
      mistyped = command[..at] + (if command[at] == '0' { "1" } else { "0" }) + command[at + 1..]
      expect_stale(mistyped)
    }

    expect run_command(command[..end - 1] + command[end..]).exit_code == 2
  })
}

test "a code isn't accepted once a pack's season differs, though the moves are the same"
    with scenarios {
  with_game(() => {
    write_file("packs/extras/readme", "x")
    command = approved_command()
    write_winter([this_winter()], packs: ["extras"])
    expect_stale(command)
  })
}

test "a code is refused if the download differs, or if only one run had --shipped" with scenarios {
  with_hat_and_lamp(() => {
    var command = hat_and_lamp_command()
    match each(0..4) {
      0 => write_file("shipped/winter/sled", "S".repeat(500))
      1 => command = command.replace("-70 ", "-71 ")
      2 => command = command.replace("-70 ", " ")
      else => {
        // The moves and the download are the same with and without the option.
        code = code_of(run_preview_command("--limit 4000 --shipped packs"))
        expect code.ends_with("-0")
        command = stage_command("--limit 4000", code)
      }
    }

    expect_stale(command)
  })
}

test "a code whose download isn't a plain number is a wrong command line" with scenarios {
  with_hat_and_lamp(() => {
    command = hat_and_lamp_command().replace("-70 ", each("- ", "-7,0 ", "--70 ", "-+70 "))
    expect run_command(command).exit_code == 2
  })
}

test "a code from a preview without pins only passes if they lead to the same moves"
    with scenarios {
  with_pinned_game(boot_packs, ["boot"], () => {
    command = stage_command(pinned_options, "2027-01-07-7ec8f6da9f4e733c")
    expect_stale(command)

    write_pins(["atlas", "theme"])
    expect run_command(command).exit_code == 0
  })
}

test "a code for moving an asset into an unchanged permanent pack is refused" with scenarios {
  with_packs("base: atlas=10000 banner=50; shop: badge=200 prices=50", () => {
    write_levels("town,atlas rink,banner rink,badge town,prices")
    write_history([("banner", in_months([3, 4, 5])), ("prices", in_months([3, 4, 5]))])
    write_winter([next_winter()])
    expect_stale(stage_command("--limit 20000 --pack-cost 1000", "2027-01-07-6b64850525f4ab6f"))
  })
}

test "a code for moving an asset into an unchanged seasonal pack is refused" with scenarios {
  with_release("winter: a=10 b=1 c=20", "extra: map=20 news=10; winter: a=10 b=1 c=20", () => {
    write_levels("town,map rink,news rink,a rink,b rink,c")
    write_history([("a", in_months([3, 4])), ("b", in_months([5])), ("news", in_months([3, 4, 5]))])
    write_winter([long_winter()])
    options = "--limit 200 --pack-cost 40 --shipped shipped"
    expect_stale(stage_command(options, "2027-01-07-dd3feb30b451e20c-61"))
  })
}
