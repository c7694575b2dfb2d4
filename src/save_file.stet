// The bytes of one road's save: a CRC-32, and then what it covers.
import bytes { Bytes }
import crc
import ./ghost { Columns, Ghost }
import ./logbook { Progress }
import ./notes { Notebook }
import ./road { RoadNumber }

// It has the road's number so that a save under the wrong name isn't taken for that road's.
data Save { number: RoadNumber, book: Notebook, ghost: Columns? }

Save is Bytes { is_saved = true }

const checksum_size = 4

pub fn encode(number: RoadNumber, progress: Progress) -> List<u8> {
  body = bytes.encode(Save { number, book: progress.book, ghost: progress.ghost?.columns() })
  concat([crc.crc32(0, body).le_bytes(), body])
}

// Returns none if the save is damaged.
pub fn decode(number: RoadNumber, saved: [u8]) -> Progress? {
  checksum = try saved.le32(0)
  body = saved[checksum_size..]
  if crc.crc32(0, body) != checksum { return none }
  save = try bytes.try_decode<Save>(body)
  if save.number != number { return none }
  columns = save.ghost else return Progress { book: save.book }
  Progress { book: save.book, ghost: try Ghost.from_columns(columns) }
}

// A save gives back exactly the notes and the ghost that were put in it.
pub proof fn reads_back(number: RoadNumber, progress: Progress) {
  claim decode(number, encode(number, progress)) is some(loaded) and identical(loaded, progress)

  if progress.ghost is some(run) { ghost.columns_read_back(run) }
}
