import codec
import ./notes { Note }
import ./pilot
import ./road { Pose, Road }

// Has a note of each kind, and a ghost of one tick.
fn sample() -> Progress {
  var book = Notebook(), ghost = Ghost()
  book.write(Note { at: 110, hazard: :gravel })
  book.write(Note { at: 120, hazard: :bend(:left, 3) })
  book.write(Note { at: 400, hazard: :crest })
  ghost.record(Pose { distance: 0.5, offset: -0.25, lift: 1.0, yaw: 0.45, is_braking: true })
  Progress { book, ghost }
}

test "any notes, and a race on them, read back exactly" (number: RoadNumber, notes: List<Note>) {
  var book = Notebook()
  for note in notes { book.write(note) }
  ghost = each(none, some(pilot.drive(Road(number), Notebook()).trail))
  progress = Progress { book, ghost }
  expect decode(number, encode(number, progress)) == progress
}

test "a save that's cut short or added to, or has any one byte changed, is damaged" {
  saved = encode(7, sample())
  expect decode(7, saved + [0]) is none
  for at in 0..saved.size {
    expect decode(7, saved[..at]) is none
    var changed = copy saved
    for flipped in 1..256 {
      changed[at] = saved[at] ^ u8(flipped)
      expect decode(7, changed) is none
    }
  }
}

test "one road's save isn't another's" { expect decode(8, encode(7, sample())) is none }

test "a save from the first release still reads" {
  lines = [
    "f730652f83ac4b766b907b814bdda302ad427ebc186ec024461878c23828c03afe03199001c0ba4807862b02",
    "1e3d4f4fe686ef9c31def1020000000000000000000000000000e03ff1020000000000000000000000000000",
    "d0bff1020000000000000000000000000000f03f420001f1020000000000000000cdccccccccccdc3f420000",
  ]

  saved = codec.from_hex(lines.join("")) else panic("that isn't hex")
  expect decode(7, saved) == sample()
}
