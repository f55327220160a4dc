import system { FakeDisk }
import unix
import ./game { Game }
import ./samples

test "a file that's edited after the plan was made stops the staging"
    with Fs, Disk, FileInfo, FileControl = FakeDisk.new(), Process = unix.FakeProcess.new() {
  io.make_folders("packs/a")
  io.save("packs/a/tree", "oak")
  top = io.Folder.open_to_read("packs")
  game = Game { ..samples.game_of("a: tree=3"), packs: read_packs(top) }
  proposed = samples.plan_for(game, pack_cost: 0)
  io.save("packs/a/tree", "elm")
  expect stage(proposed, top, "out") fails Refusal {
    message: "packs/a/tree changed while it was being staged",
  }

  expect io.list_names(".") == ["packs"]
}
