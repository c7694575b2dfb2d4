// The folder that has a save for each road, and the number of the road that the player was last on.
import io
import ./logbook { Progress, Roads }
import ./road { RoadNumber }
import ./save_file

const last_road_name = "last-road"

// No other game can open the folder until this is dropped.
pub type SaveFolder { folder: io.Folder, lock: io.Lock }

// Another game has the folder open.
pub data InUse {}

pub data Contents {
  roads: Roads = Map(),
  damaged: Set<RoadNumber> = Set(),  // those whose saves are damaged, or can't be read
  last_road: RoadNumber? = none,
}

// Makes the folder if it's missing.
pub fn SaveFolder.open(path: Path) -> SaveFolder {
  // Making a folder syncs it even if it's there, which would keep a failing disk from being read.
  folder = io.Folder.open_to_edit(path) catch io.Error { reason: :missing, .. } {
    io.Folder.open_or_create(path)
  }

  lock = folder.lock(wait: 0s) catch io.Error { reason: :busy, .. } { fail InUse {} }
  SaveFolder { folder, lock }
}

// False once the folder has been removed, or moved away from `path`.
pub fn SaveFolder.is_at(self, path: Path) -> Bool {
  (some(mine), some(there)) = (@folder.stat(), io.stat(path)) else return false
  mine.is_same_file(there)
}

pub fn SaveFolder.read(self) -> Contents {
  var contents = Contents { last_road: @read_last_road() }
  for name in @folder.list_names() {
    number = road_saved_in(name) else continue
    if @read_road(number) is some(progress) {
      contents.roads[number] = Frozen.of(progress)
    } else {
      contents.damaged.add(number)
    }
  }

  contents
}

fn SaveFolder.read_road(self, number: RoadNumber) -> Progress? {
  saved = @folder.read(save_name(number)) catch _ { return none }
  save_file.decode(number, saved)
}

// The game can do without this, so it doesn't matter why it can't be read.
fn SaveFolder.read_last_road(self) -> RoadNumber? {
  text = @folder.read_text(last_road_name) catch _ { return none }
  road.parse_number(text.trim())
}

// Whatever goes wrong, this leaves the old save or the new one. A road with nothing has no save.
pub fn SaveFolder.save_road(self, number: RoadNumber, progress: Progress) {
  if progress.is_empty() {
    @folder.remove(save_name(number))
  } else {
    @folder.save(save_name(number), save_file.encode(number, progress))
  }
}

pub fn SaveFolder.save_last_road(self, number: RoadNumber) {
  @folder.save(last_road_name, "{number}\n")
}

fn save_name(number: RoadNumber) -> Text { "road-{number}.save" }

fn road_saved_in(name: Str) -> RoadNumber? {
  number = try road.parse_number(name.trim_prefix("road-").trim_suffix(".save"))
  if name == save_name(number) { number } else { none }
}
