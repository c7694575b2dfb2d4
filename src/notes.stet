// The player's pace notes. A notebook never sees the road, so it can't put a wrong note right.
import bytes { Bytes }
import ./road { Hazard, Kind }

// A warning that a hazard starts this many meters from the start line.
pub data Note { at: Size, hazard: Hazard }

// A notebook has a line for each kind of hazard at each meter, numbered in road order.
pub fn line_for(at: Size, kind: Kind) -> Int { at * 3 + Int(kind) }

pub fn Note.line(self) -> Int { line_for(@at, @hazard.kind()) }

// A note can only replace one of the same kind in the same place.
pub proof fn lines_are_distinct(a: Note, b: Note) {
  claim (a.line() == b.line()) == (a.at == b.at and a.hazard.kind() == b.hazard.kind())
}

pub type Notebook { pub readonly notes: List<Note> = [] }
  // The notes are in road order, with at most one on each line.
  // allow(slow-guard): a road has only three lines for each of its 2,000 meters or so.
  claim every i in 0..@notes.size, j in i + 1..@notes.size {
    @notes[i].at <= @notes[j].at and @notes[i].line() < @notes[j].line()
  }

pub Notebook is Bytes

pub fn Notebook.new() -> Notebook { Notebook {} }

pub fn Notebook.find(self, at: Size, kind: Kind) -> Note? {
  @notes.first_where(note => note.line() == line_for(at, kind))
}

// Replaces any note that's on the same line.
pub fn Notebook.write(edit self, note: Note) {
  claim is_written(old self, self, note)

  index = @notes.find_where(other => other.line() >= note.line()) else @notes.size
  if index < @notes.size and @notes[index].line() == note.line() {
    @notes[index] = note
  } else {
    @notes.insert(index, note)
  }
}

pub fn Notebook.erase(edit self, at: Size, kind: Kind) {
  claim @notes == (old @notes).filter(note => note.at != at or note.hazard.kind() != kind)

  @notes.retain(note => note.at != at or note.hazard.kind() != kind)
}

// Whether `after` is `before` with this note, if any, in place of what was on its line.
pub spec fn is_written(before: Notebook, after: Notebook, note: Note?) -> Bool {
  every other: Note {
    after.notes.has(other)
      == (other == note or (before.notes.has(other) and not is_alike(other, note)))
  }
}

// Whether `after` is `before` without what was on the line of this note, if any.
pub spec fn is_erased(before: Notebook, after: Notebook, note: Note?) -> Bool {
  every other: Note {
    after.notes.has(other) == (before.notes.has(other) and not is_alike(other, note))
  }
}

// Whether two notebooks are the same on every line but one at most.
pub spec fn differ_in_one_note(before: Notebook, after: Notebook) -> Bool {
  every a: Note, b: Note {
    if before.notes.has(a) != after.notes.has(a) and before.notes.has(b) != after.notes.has(b) {
      is_alike(a, b)
    }
  }
}

// Whether two notes are of one kind and in one place.
spec fn is_alike(note: Note, wanted: Note?) -> Bool {
  wanted is some(other) and note.at == other.at and note.hazard.kind() == other.hazard.kind()
}
