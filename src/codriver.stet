// The co-driver, who reads the notes back. They have the notebook and the car's instruments, and
// never see the road.
import ./car { Kmh }
import ./notes { Note, Notebook }

// A note that's within this many meters of the one before it is called together with that one.
pub const link_distance = 135

// A call stands until the car is this many meters past its note.
pub const linger = 30

// When the driver likes to hear a note.
pub type Timing = usual | late | early

pub table timing_after(timing: Timing) -> Timing {
  :usual => :late
  :late  => :early
  :early => :usual
}

// What's left of `meters` after going on for a second and a half, and then stopping at 9 m/s²,
// which the brakes can do on any surface. Those take speed / 2.4 and speed² / 233.28 meters, so
// this counts in 23328ths of a meter to keep to whole numbers. The claims use it, and the code
// doesn't.
pub spec fn room_to_spare(meters: Int, speed: Kmh) -> Int {
  meters * 23328 - speed * 9720 - speed * speed * 100
}

// How many meters ahead of the car a note is called.
pub fn lead_distance(speed: Kmh, timing: Timing) -> Size {
  claim room_to_spare(result, speed) >= 0

  usual = 10 + speed + speed * speed / 600
  match timing {
    :usual => usual
    :late => max(usual - usual / 3, room_to_stop(speed))  // That's more above about 100 km/h.
    :early => usual + usual / 3
  }
}

// The meters that it takes to go on for a second and a half, and then to stop at 9 m/s². The
// speedometer rounds, so this allows for half a km/h more than it shows.
fn room_to_stop(speed: Kmh) -> Size {
  tenths = speed * 10 + 5
  (tenths * 972 + tenths * tenths).ceil_div(23328)
}

pub proof fn timings_are_a_third_apart(speed: Kmh) {
  spec usual = lead_distance(speed, :usual)
  spec late = lead_distance(speed, :late)
  spec early = lead_distance(speed, :early)

  // The usual distance is the one that NOTES.md gives.
  claim usual == 10 + speed + speed * speed / 600
  claim late < usual < early

  // The others are within a meter of a third more and, below 100 km/h, a third less.
  claim -3 < 3 * early - 4 * usual < 3
  claim if speed < 100 { -3 < 3 * late - 2 * usual < 3 }

  // From there up, a late call leaves under 2 m more than it takes to stop.
  claim if speed >= 100 { room_to_spare(late - 2, speed) < 0 }
}

pub proof fn faster_is_called_earlier(slow: Kmh, fast: Kmh, timing: Timing) {
  require slow < fast

  claim lead_distance(slow, timing) <= lead_distance(fast, timing)

  // A late call can gain less than a whole meter for one km/h.
  claim if timing is not :late or fast - slow >= 2 {
    lead_distance(slow, timing) < lead_distance(fast, timing)
  }
}

pub type CoDriver {
  pub readonly book: Notebook,
  pub readonly timing: Timing,
  pub readonly called: Size = 0,
}
  claim @called <= @book.notes.size
  claim every method { @timing == old @timing }

pub fn CoDriver.new(take book: Notebook, timing: Timing) -> CoDriver {
  claim result.book == book and result.timing == timing and result.called == 0

  CoDriver { book, timing }
}

// Returns the notes to call now that the car is `at` meters along the road.
pub fn CoDriver.call(edit self, at: Size, speed: Kmh) -> List<Note> {
  // Each call carries on from the last, so no note is skipped, repeated, moved or changed.
  claim @book == old @book and old @called <= @called
  claim result == @book.notes[old @called..@called]

  // No note is left that's already due.
  claim every i in @called..@book.notes.size {
    @book.notes[i].at > at + lead_distance(speed, @timing)
  }

  // A call never stops between two close notes.
  claim if 0 < @called < @book.notes.size {
    @book.notes[@called].at - @book.notes[@called - 1].at > link_distance
  }

  // A note is only called before it's due if it's close to the one before it.
  claim every i in old @called..@called {
    @book.notes[i].at <= at + lead_distance(speed, @timing)
      or (i > 0 and @book.notes[i].at - @book.notes[i - 1].at <= link_distance)
  }

  notes = @book.notes
  due_until = at + lead_distance(speed, @timing)
  first = @called
  var end = first
  while end < notes.size and (notes[end].at <= due_until or is_linked(notes, end)) { end += 1 }

  @called = end
  copy notes[first..end]
}

// Whether a note is called together with the one before it.
pub fn is_linked(notes: [Note], index: Size) -> Bool {
  0 < index < notes.size and notes[index].at - notes[index - 1].at <= link_distance
}
