import system { FakeDisk }
import ./logbook { crest_at, damaged }

with Fs, Disk, FileInfo, FileControl = FakeDisk.new()

fn save_two_roads() {
  folder = SaveFolder.open("a/saves")
  var ledger = Ledger()
  folder.save_road(7, crest_at(70), edit ledger)
  folder.save_road(8, crest_at(80), edit ledger)
  folder.save_last_road(8)
}

fn read_back() -> Contents {
  var ledger = Ledger()
  SaveFolder.open("a/saves").read(edit ledger)
}

// Saves road 7 in a game that has loaded the folder.
fn change_road_7(progress: Progress) {
  folder = SaveFolder.open("a/saves")
  var ledger = Ledger()
  _ = folder.read(edit ledger)
  ledger.confirm_loaded(held: Set())
  folder.save_road(7, progress, edit ledger)
}

test "a new folder is empty, and gives back what's saved in it" {
  expect read_back() == Contents {}
  save_two_roads()
  var expected = Contents { last_road: 8 }
  expected.roads[7] = Frozen.of(crest_at(70))
  expected.roads[8] = Frozen.of(crest_at(80))
  expect read_back() == expected
}

test "a road with nothing left has no save" {
  save_two_roads()
  change_road_7(Progress {})
  expect io.list_names("a/saves") == ["last-road", "road-8.save"]
}

test "a save that's damaged or can't be read doesn't affect another" {
  save_two_roads()
  match each("emptied", "denied", "a folder") {
    "emptied" => Fs.files["a/saves/road-7.save"] = []
    "denied" => Fs.denied = ["a/saves/road-7.save"]
    else => {
      io.remove("a/saves/road-7.save")
      io.make_folders("a/saves/road-7.save")
    }
  }

  contents = read_back()
  expect contents.obstacles == damaged(7) and contents.roads.keys() == [8]
}

test "other files are no road's save" {
  for name in ["road-07.save", "road--1.save", "road-+7.save", "7", "road-7.save~", "last-road"] {
    Fs.files["a/saves/{name}"] = copy "shopping".bytes
  }

  expect read_back() == Contents {}
}

test "a disk that's full or failing can still be read" {
  save_two_roads()
  (Fs.free_bytes, Fs.failing_syncs) = (0, 100)
  expect read_back().roads.size == 2
}

test "a folder is open to one game at a time" {
  first = SaveFolder.open("a/saves")
  expect SaveFolder.open("a/saves") fails InUse {}
  expect SaveFolder.open("a/others") succeeds
  _ = take first
  expect SaveFolder.open("a/saves") succeeds
}

test "a power cut or a failure at any step leaves a save as it was before or after" {
  save_two_roads()
  after = each(crest_at(71), Progress {})
  steps = each(0..8)
  if each(false, true) { Disk.power_loss_after = steps } else { Fs.failing_changes = [steps] }

  var is_saved = true
  change_road_7(after) catch _ { is_saved = false }
  Fs.failing_changes = []
  Disk.restart(each(0..10))

  contents = read_back()
  left = contents.roads.get(7)?.value else Progress {}
  expect left == after or (left == crest_at(70) and not is_saved)
  expect contents.obstacles.is_empty() and contents.roads.get(8)?.value == crest_at(80)
}

test "a save whose last sync failed is still the game's own" {
  folder = SaveFolder.open("a/saves")
  var ledger = Ledger()
  Fs.syncs_before_failure = 1
  expect folder.save_road(7, crest_at(70), edit ledger) fails io.Error { .. }
  Fs.syncs_before_failure = none
  expect folder.save_road(7, crest_at(71), edit ledger) succeeds
}

test "saving works on a disk that can't sync a folder" {
  Fs.can_sync_folders = false
  save_two_roads()
  change_road_7(Progress {})
  expect read_back().roads.keys() == [8]
}
