// The bytes of one road's save: a CRC-32, and then what it covers.
import bytes { Bytes }
import crc
import ./logbook { Progress }
import ./road { RoadNumber }

// It has the road's number so that a save under the wrong name isn't taken for that road's.
data Save { number: RoadNumber, progress: Progress }

Save is Bytes { is_saved = true }

const checksum_size = 4

pub fn encode(number: RoadNumber, progress: Progress) -> List<u8> {
  body = bytes.encode(Save { number, progress })
  concat([crc.crc32(0, body).le_bytes(), body])
}

// Returns none if the save is damaged.
pub fn decode(number: RoadNumber, saved: [u8]) -> Progress? {
  checksum = try saved.le32(0)
  body = saved[checksum_size..]
  if crc.crc32(0, body) != checksum { return none }
  save = try bytes.try_decode<Save>(body)
  if save.number == number { take save.progress } else { none }
}
