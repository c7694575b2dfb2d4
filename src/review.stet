// Sets a race beside the real road, to judge each note and each mishap.
import ./blame { Blame, blame }
import ./car { Gear, Mishap, crest_gear }
import ./codriver { linger }
import ./fairness {
  covers, has_its_note, ignored_note, is_fair_to_notes, was_led_off, was_let_down,
}
import ./notes { Note, Notebook, line_for }
import ./race { Incident, LeadUp, Passage, Race, Turn }
import ./road { Feature, Hazard, Road }

// A turn is for a note if it's made from this many meters before it until its call has lapsed.
const early_turn = 15

pub type Verdict = good | too_fast | too_slow | missing | nothing_there

pub data Fault { mishap: Mishap, blame: Blame }

// One line of the results. It's about a feature, a note for one that isn't there, or, if it has
// neither, a mishap on a straight.
pub data Finding { at: Size, feature: Feature? = none, note: Note? = none, fault: Fault? = none }

// What a note on this line would be about.
pub fn Finding.hazard(self) -> Hazard? { @feature?.hazard else @note?.hazard }

pub fn Finding.verdict(self) -> Verdict? {
  // A note that says just what's there is never called bad.
  claim if @feature is some(feature) and @note?.hazard == feature.hazard { result == :good }

  match (@feature?.hazard, @note?.hazard) {
    (none, none) => none
    (none, some(_)) => :nothing_there
    (some(_), none) => :missing
    (some(:bend(_, actual)), some(:bend(_, noted))) if noted > actual => :too_fast
    (some(:bend(_, actual)), some(:bend(_, noted))) if noted < actual => :too_slow
    else => :good
  }
}

pub fn Finding.has_bad_note(self) -> Bool { @verdict() is some(verdict) and verdict != :good }

// Returns the findings in road order. The notes are judged as they were when the race started.
pub fn findings(road: Road, race: Race) -> List<Finding> {
  // Each feature and each note is listed, and a feature's line has the note that was made for it.
  claim every feature in road.features {
    any finding in result { finding.feature == feature }
  }

  claim every note in race.codriver.book.notes {
    any finding in result { finding.note == note }
  }

  claim every finding in result { has_its_note(race.codriver.book, finding) }

  claim every finding in result { is_fair_to_notes(road, race.codriver.book, finding) }

  // No fault is made up, and one is only left out for another on its line that's at least as bad.
  claim every incident in race.incidents {
    any finding in result { covers(finding, judge(road, race.codriver.book, incident)) }
  }

  claim every finding in result {
    finding.fault is none
      or any incident in race.incidents { finding == judge(road, race.codriver.book, incident) }
  }

  book = race.codriver.book
  var found = list_notes(road, book)
  for incident in race.incidents { add_fault(edit found, judge(road, book, incident)) }
  found.sort_by(finding => finding.at)
  found
}

// A line for each feature, and one for each note of something that isn't there.
fn list_notes(road: Road, book: Notebook) -> List<Finding> {
  claim every feature in road.features {
    any finding in result { finding.feature == feature }
  }

  claim every note in book.notes {
    any finding in result { finding.note == note }
  }

  claim every finding in result { has_its_note(book, finding) and finding.fault is none }

  var found = road.features.map(feature => line_about(book, feature))
  for note in book.notes {
    if is_stray(road, note) { found.push(Finding { at: note.at, note }) }
  }

  found
}

// A line lists only its worst mishap, and one on a straight gets a line of its own.
fn add_fault(edit found: List<Finding>, judged: Finding) {
  index = found.find_where(each => Finding { ..each, fault: judged.fault } == judged)
    else return found.push(judged)
  if found[index].harm() < judged.harm() { found[index] = judged }
}

fn Finding.harm(self) -> Int {
  if @fault is some(fault) { 1 + Int(fault.mishap) } else { 0 }
}

fn line_about(book: Notebook, feature: Feature) -> Finding {
  claim has_its_note(book, result)

  Finding { at: feature.at, feature, note: note_on(book, feature) }
}

fn is_stray(road: Road, note: Note) -> Bool {
  not road.features.any(feature => line_for(feature.at, feature.hazard.kind()) == note.line())
}

fn note_on(book: Notebook, feature: Feature) -> Note? {
  book.find(feature.at, feature.hazard.kind())
}

// Returns the line that an incident is listed on, with its fault.
fn judge(road: Road, book: Notebook, incident: Incident) -> Finding {
  claim has_its_note(book, result) and is_fair_to_notes(road, book, result)
  claim result.fault is some(fault) and fault.mishap == incident.mishap
  claim if was_let_down(road, book, incident) or was_led_off(road, book, incident) {
    result.fault?.blame.is_driving == false
  }

  // Steering out of a bend is a driving mistake, whatever the notes say.
  claim if incident.cause.hold is :steered_out
      and incident.cause.feature?.hazard is some(:bend(_, _)) {
    result.fault?.blame == :steering
  }

  // So is ignoring a bend's note, unless the mishap is traced back to another line.
  claim if ignored_note(book, incident)
      and result.feature == incident.cause.feature
      and incident.lead_up?.bend.feature != result.feature {
    result.fault?.blame.is_driving == true
  }

  here = blame_at(road, book, incident.cause, incident.mishap)
  if here is :steering and false_bend(road, book, incident) is some(note) {
    return Finding {
      at: note.at,
      note,
      fault: Fault { mishap: incident.mishap, blame: :false_bend },
    }
  }

  if incident.lead_up is some(lead_up) and is_knock_on(road, book, incident.cause, here, lead_up) {
    earlier = blame_at(road, book, lead_up.bend, incident.mishap)
    if earlier.is_notes {
      return line_with_fault(book, incident, lead_up.bend, earlier)
    }
  }

  line_with_fault(book, incident, incident.cause, here)
}

fn line_with_fault(book: Notebook, incident: Incident, passage: Passage, blamed: Blame) -> Finding {
  line = passage.feature.map(feature => line_about(book, feature)) else Finding { at: incident.at }
  Finding { ..line, fault: Fault { mishap: incident.mishap, blame: blamed } }
}

fn blame_at(road: Road, book: Notebook, passage: Passage, mishap: Mishap) -> Blame {
  feature = passage.feature else return :steering
  if is_steered_off(passage, mishap) { return :steering }
  safe = highest_gear(feature.hazard, is_loose: gravel_on(road, feature) is not none)
  blamed = blame(safe, told_gear(road, book, feature), passage.speed)
  if blamed is :misled and passage.hold is :missed_turn { :no_turn } else { blamed }
}

// The last note of a bend that isn't there which the driver turned toward the edge for.
fn false_bend(road: Road, book: Notebook, incident: Incident) -> Note? {
  if incident.cause.hold is :steered_out { return none }
  incident.outward_turns.filter_map(turn => stray_behind(road, book, turn)).last()
}

fn stray_behind(road: Road, book: Notebook, turn: Turn) -> Note? {
  book.notes
    .filter(note => note.at - early_turn <= turn.at <= note.at + linger)
    .filter(note => note.hazard is :bend(side, _) and side == turn.side and is_stray(road, note))
    .min_by(note => (note.at - turn.at).abs())
}

// Whether what looks like a driving mistake came from the bend before. That can leave the car at
// the edge of the road, or too fast in spite of its gear, as it can't brake well in a skid.
fn is_knock_on(
  road: Road,
  book: Notebook,
  passage: Passage,
  blamed: Blame,
  lead_up: LeadUp,
) -> Bool {
  if passage.hold is :steered_out { return false }
  match blamed {
    :steering => lead_up.is_at_edge
    :too_fast | :both => {
      told = told_gear(road, book, passage.feature else return false)
      lead_up.bend.has_skidded and told is some(gear) and passage.gear <= gear
    }
    :no_warning | :misled | :false_bend | :no_turn => false
  }
}

fn gravel_on(road: Road, feature: Feature) -> Feature? {
  road.features.first_where(each => each.hazard is :gravel and each.at <= feature.at < each.end)
}

// The highest gear that the notes allowed, or none if they didn't mention the feature.
fn told_gear(road: Road, book: Notebook, feature: Feature) -> Gear? {
  is_gravel_noted = gravel_on(road, feature) is some(patch) and note_on(book, patch) is not none
  note_on(book, feature).map(note => highest_gear(note.hazard, is_loose: is_gravel_noted))
}

// Whether the driver took the car off the road, which no warning could have prevented. A crest can
// only spin a car, since the road over it is straight.
fn is_steered_off(passage: Passage, mishap: Mishap) -> Bool {
  match passage.feature?.hazard {
    some(:bend(_, _)) => passage.hold is :steered_out
    some(:crest) => mishap is not :spun
    some(:gravel) | none => true
  }
}

fn highest_gear(hazard: Hazard, is_loose: Bool) -> Gear {
  match hazard {
    :bend(_, severity) => if is_loose and severity > 1 { severity - 1 } else { severity }
    :crest => crest_gear
    :gravel => 6
  }
}
