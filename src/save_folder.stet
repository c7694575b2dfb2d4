// The folder that has a save for each road, and the number of the road that the player was last on.
import file_changes
import io
import xxh
import ./logbook { Obstacles, Progress, Roads }
import ./road { RoadNumber }
import ./save_file

const last_road_name = "last-road"

// No other game can open the folder until this is dropped.
pub type SaveFolder { path: Path, folder: io.Folder, lock: io.Lock }

// Stands for a save's bytes, since those of 500 roads come to 100 MB. SHA-256 would double the
// time that they take to load.
type Digest = u64

// Knows the game's own saves, which it last loaded or wrote, and so may replace or remove. It
// outlasts the folder, since an exact copy of a save is the same save.
pub type Ledger {
  own: Map<RoadNumber, Digest> = Map(),
  offered: Map<RoadNumber, Digest> = Map(),  // by `read`, until the game says what it has loaded
}

pub fn Ledger.new() -> Ledger { Ledger {} }

// The game has loaded each save that it was offered, unless it holds that road back.
pub fn Ledger.confirm_loaded(edit self, held: Set<RoadNumber>) {
  for number, digest in replace(edit @offered, Map()) {
    if not held.has(number) { @own[number] = digest }
  }
}

// Another game has the folder open.
pub data InUse {}

// A road's save isn't the game's own.
pub data InTheWay {}

// What a folder has when it's opened.
pub data Contents {
  roads: Roads = Map(),  // apart from the game's own
  obstacles: Obstacles = Map(),
  last_road: RoadNumber? = none,
}

// How the folder stands after a job.
pub data Survey {
  obstacles: Obstacles = Map(),
  gone: Set<RoadNumber> = Set(),  // those that had a save, and now have none
  has_last_road: Bool,
}

// Makes the folder if it's missing.
pub fn SaveFolder.open(path: Path) -> SaveFolder {
  // Making a folder syncs it even if it's there, which would keep a failing disk from being read.
  folder = io.Folder.open_to_edit(path) catch io.Error { reason: :missing, .. } {
    io.Folder.open_or_create(path)
  }

  lock = folder.lock(wait: 0s) catch io.Error { reason: :busy, .. } { fail InUse {} }
  SaveFolder { path, folder, lock }
}

// False once the folder has been removed, or moved away from its path.
pub fn SaveFolder.is_in_place(self) -> Bool {
  (some(mine), some(there)) = (@folder.stat(), io.stat(@path)) else return false
  mine.is_same_file(there)
}

// A change to a folder that has been swapped for a copy would leave the ledger ahead of that copy.
fn SaveFolder.fail_if_moved(self) {
  if not @is_in_place() { fail io.error(@path, :changed) }
}

pub fn SaveFolder.read(self, edit ledger: Ledger) -> Contents {
  var contents = Contents { last_road: @read_last_road() }
  for name in @folder.list_names() {
    number = road_saved_in(name) else continue
    match @look_at(number, ledger) {
      :healthy(progress, digest) => {
        contents.roads[number] = Frozen.of(progress)
        ledger.offered[number] = digest
      }
      :damaged => contents.obstacles[number] = :damaged
      :missing | :own => {}
    }
  }

  contents
}

type Sight = missing | own | healthy(Progress, Digest) | damaged

fn SaveFolder.look_at(self, number: RoadNumber, ledger: Ledger) -> Sight {
  saved = @folder.read(save_name(number)) catch e {
    return if e.reason is :missing { :missing } else { :damaged }
  }

  digest = xxh.xxh64(saved)
  if ledger.own.get(number) == digest { return :own }
  :healthy(save_file.decode(number, saved) else return :damaged, digest)
}

fn SaveFolder.is_in_the_way(self, number: RoadNumber, ledger: Ledger) -> Bool {
  @look_at(number, ledger) is not (:missing | :own)
}

// Looks again at the saves of the roads that are held back, and sees which of the game's own have
// gone. It takes `reads_all` to see that one of those has been damaged where it lies.
pub fn SaveFolder.survey(self, held: Set<RoadNumber>, reads_all: Bool, ledger: Ledger) -> Survey {
  listed = Set.of(@folder.list_names().filter_map(road_saved_in))
  in_doubt = ledger.own.keys().filter(number => reads_all or not listed.has(number))
  var survey = Survey { has_last_road: @folder.exists(last_road_name) }
  for number in held.union(Set.of(in_doubt)) {
    match @look_at(number, ledger) {
      :missing => survey.gone.add(number)
      :own => {}
      :healthy(_, _) => if held.has(number) { survey.obstacles[number] = :changed_outside }
      :damaged => survey.obstacles[number] = :damaged
    }
  }

  survey
}

// The game can do without this, so it doesn't matter why it can't be read.
fn SaveFolder.read_last_road(self) -> RoadNumber? {
  text = @folder.read_text(last_road_name) catch _ { return none }
  road.parse_number(text.trim())
}

// Whatever goes wrong, this leaves the old save or the new one. A road with nothing has no save.
pub fn SaveFolder.save_road(self, number: RoadNumber, progress: Progress, edit ledger: Ledger) {
  // The old save only goes if the latest look found that it's the game's own.
  claim before io.Folder.remove(_, _, _) {
    last SaveFolder.is_in_the_way(number: number) returned false
  }

  claim before file_changes.PendingFile.commit_unsynced(_) {
    last SaveFolder.is_in_the_way(number: number) returned false
  }

  if @is_in_the_way(number, ledger) { fail InTheWay {} }
  if progress.is_empty() {
    @remove(number, edit ledger)
  } else {
    saved = save_file.encode(number, progress)
    @replace(number, saved, ledger)
    ledger.own[number] = xxh.xxh64(saved)
  }

  // This comes last so that the ledger is right even if it fails. It goes by the path because a
  // handle whose sync has failed never syncs again.
  io.sync(@path)
}

// A slow disk takes seconds to sync, so this looks at the old save again between that and the
// rename.
fn SaveFolder.replace(self, number: RoadNumber, saved: [u8], ledger: Ledger) {
  name = save_name(number)
  options = file_changes.SaveOptions { mode: 0o666 }
  file_changes.with_uncommitted_file_in(@folder, name, options, draft => {
    {
      draft.file.write_at(0, saved)
      draft.file.sync()
    } catch reason {
      fail @folder.error(name, reason)
    }

    @fail_if_moved()
    if @is_in_the_way(number, ledger) { fail InTheWay {} }
    draft.commit_unsynced()
  })
}

// Removes whatever the road has. That isn't durable until the road is next saved.
pub fn SaveFolder.remove(self, number: RoadNumber, edit ledger: Ledger) {
  @fail_if_moved()
  @folder.remove(save_name(number), durable: false)
  ledger.own.swap_remove(number)
}

pub fn SaveFolder.save_last_road(self, number: RoadNumber) {
  @folder.save(last_road_name, "{number}\n")
}

fn save_name(number: RoadNumber) -> Text { "road-{number}.save" }

fn road_saved_in(name: Str) -> RoadNumber? {
  number = try road.parse_number(name.trim_prefix("road-").trim_suffix(".save"))
  if name == save_name(number) { number } else { none }
}
