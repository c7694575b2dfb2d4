// Sets a race beside the real road, to judge each note and each mishap.
import ./blame { Blame, blame }
import ./car { Gear, Mishap, crest_gear }
import ./notes { Note, Notebook, line_for }
import ./race { Incident, Race }
import ./road { Feature, Hazard, Road }

pub type Verdict = good | too_fast | too_slow | missing | nothing_there

pub data Fault { mishap: Mishap, blame: Blame }

// One line of the results. It's about a feature, a note for one that isn't there, or, if it has
// neither, a mishap on a straight.
pub data Finding { at: Size, feature: Feature? = none, note: Note? = none, fault: Fault? = none }

// What a note on this line would be about.
pub fn Finding.hazard(self) -> Hazard? { @feature?.hazard else @note?.hazard }

pub fn Finding.verdict(self) -> Verdict? {
  match (@feature?.hazard, @note?.hazard) {
    (none, none) => none
    (none, some(_)) => :nothing_there
    (some(_), none) => :missing
    (some(:bend(_, actual)), some(:bend(_, noted))) if noted > actual => :too_fast
    (some(:bend(_, actual)), some(:bend(_, noted))) if noted < actual => :too_slow
    else => :good
  }
}

pub fn Finding.has_bad_note(self) -> Bool { @verdict() is some(verdict) and verdict != :good }

// Returns the findings in road order. The notes are judged as they were when the race started.
pub fn findings(road: Road, race: Race) -> List<Finding> {
  book = race.codriver.book
  var found = road.features.map(feature => {
    incident = race.incidents.first_where(each => each.cause.feature == feature)
    fault = incident.map(each => judge(road, book, feature, each))
    Finding { at: feature.at, feature, note: note_on(book, feature), fault }
  })

  for note in book.notes {
    if not road.features.any(
      feature => line_for(feature.at, feature.hazard.kind()) == note.line()
    ) {
      found.push(Finding { at: note.at, note })
    }
  }

  for incident in race.incidents.filter(each => each.cause.feature is none) {
    found.push(Finding {
      at: incident.at,
      fault: Fault { mishap: incident.mishap, blame: :steering },
    })
  }

  found.sort_by(finding => finding.at)
  found
}

fn note_on(book: Notebook, feature: Feature) -> Note? {
  book.find(feature.at, feature.hazard.kind())
}

fn judge(road: Road, book: Notebook, feature: Feature, incident: Incident) -> Fault {
  if is_steered_off(incident) { return Fault { mishap: incident.mishap, blame: :steering } }

  gravel =
    road.features.first_where(each => each.hazard is :gravel and each.at <= feature.at < each.end)
  is_gravel_noted = gravel is some(patch) and note_on(book, patch) is not none
  safe = highest_gear(feature.hazard, is_loose: gravel is not none)
  told = note_on(book, feature).map(note => highest_gear(note.hazard, is_loose: is_gravel_noted))
  Fault { mishap: incident.mishap, blame: blame(safe, told, incident.cause.speed) }
}

// Whether the driver took the car off the road, which no warning could have prevented. A crest can
// only spin a car, since the road over it is straight.
fn is_steered_off(incident: Incident) -> Bool {
  match incident.cause.feature?.hazard {
    some(:bend(_, _)) => incident.cause.hold is :steered_out
    some(:crest) => incident.mishap is not :spun
    some(:gravel) | none => true
  }
}

fn highest_gear(hazard: Hazard, is_loose: Bool) -> Gear {
  match hazard {
    :bend(_, severity) => if is_loose and severity > 1 { severity - 1 } else { severity }
    :crest => crest_gear
    :gravel => 6
  }
}
