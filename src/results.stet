// The results of a race, where the player corrects their notes.
import ./notes { Note, Notebook }
import ./race { Race }
import ./recce { Tap }
import ./review { Finding }
import ./road { Hazard, Road }

// The findings stay as they were at the finish, so a correction is only judged by racing on it.
pub type Results {
  pub readonly time: Duration,
  pub readonly ghost_time: Duration?,
  pub readonly findings: List<Finding>,
  pub selected: Size,
}

// Starts on the first thing that needs correcting.
pub fn Results.new(road: Road, race: Race, ghost_time: Duration?) -> Results {
  findings = review.findings(road, race)
  Results {
    time: race.time,
    ghost_time,
    findings,
    selected: findings.find_where(each => each.has_bad_note()) else 0,
  }
}

pub fn Results.current(self) -> Finding { @findings[@selected] }

pub fn Results.bad_notes(self) -> Size { @findings.count(each => each.has_bad_note()) }

pub fn Results.mishaps_from_notes(self) -> Size {
  @findings.count(each => each.fault is some(fault) and fault.blame.is_notes)
}

pub fn Results.driving_mistakes(self) -> Size {
  @findings.count(each => each.fault is some(fault) and fault.blame.is_driving)
}

// Rewrites the selected note, if the tap is of the right kind for it.
pub fn Results.correct(self, edit book: Notebook, tap: Tap) {
  hazard: Hazard = match (@current().hazard(), tap) {
    (some(:bend(side, _)), :severity(severity)) => :bend(side, severity)
    (some(:crest), :crest) => :crest
    (some(:gravel), :gravel) => :gravel
    else => return
  }

  book.write(Note { at: @current().at, hazard })
}

pub fn Results.erase(self, edit book: Notebook) {
  if @current().hazard() is some(hazard) { book.erase(@current().at, hazard.kind()) }
}
