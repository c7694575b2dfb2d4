// What it means for the results to be fair, in the terms that the review's claims use. These are
// written apart from the review's own helpers, so that one slip can't change both.
import ./car { Gear, gear_speed }
import ./notes { Note, Notebook }
import ./race { Incident }
import ./review { Finding }
import ./road { Feature, Road }

// Whether a feature has a note which allows no more speed than it does.
spec fn has_safe_note(book: Notebook, feature: Feature) -> Bool {
  any note in book.notes {
    note.at == feature.at and match (note.hazard, feature.hazard) {
      (:bend(_, noted), :bend(_, actual)) => noted <= actual
      (noted, actual) => noted == actual
    }
  }
}

spec fn is_gravel_under(patch: Feature, feature: Feature) -> Bool {
  patch.hazard is :gravel and patch.at <= feature.at < patch.end
}

spec fn is_well_noted(road: Road, book: Notebook, feature: Feature) -> Bool {
  has_safe_note(book, feature) and every patch in road.features {
    if is_gravel_under(patch, feature) { has_safe_note(book, patch) }
  }
}

// The notes are blamed only for a feature that wasn't well noted, or a bend that isn't there. At a
// crest, they're blamed only for a spin.
pub spec fn is_fair_to_notes(road: Road, book: Notebook, finding: Finding) -> Bool {
  fault = finding.fault else return true
  if not fault.blame.is_notes { return true }
  if finding.feature is some(feature) {
    return not is_well_noted(road, book, feature)
      and (feature.hazard is :bend(_, _) or fault.mishap is :spun)
  }

  finding.note is some(note) and is_false_bend(road, book, note)
}

spec fn is_false_bend(road: Road, book: Notebook, note: Note) -> Bool {
  book.notes.has(note) and note.hazard is :bend(_, _) and every feature in road.features {
    feature.at != note.at or feature.hazard is not :bend(_, _)
  }
}

// Whether the driver had no note for a bend or a jump, or kept to a bend's note, and didn't miss
// the turn, when that was too fast for it.
pub spec fn was_let_down(road: Road, book: Notebook, incident: Incident) -> Bool {
  passage = incident.cause
  feature = passage.feature else return false
  if feature.hazard is :crest {
    return incident.mishap is :spun and not has_safe_note(book, feature)
  }

  :bend(_, actual) = feature.hazard else return false
  is_loose = any patch in road.features { is_gravel_under(patch, feature) }
  is_flagged = any patch in road.features {
    is_gravel_under(patch, feature) and has_safe_note(book, patch)
  }

  passage.hold is not :steered_out and every note in book.notes {
    if note.at == feature.at and note.hazard is :bend(_, noted) {
      passage.hold is not :missed_turn
        and top_speed(actual, is_loose) + 2 < passage.speed <= top_speed(noted, is_flagged)
    }
  }
}

// Whether the driver had a note for a bend, and missed the turn or went faster than the note said.
pub spec fn ignored_note(book: Notebook, incident: Incident) -> Bool {
  passage = incident.cause
  feature = passage.feature else return false
  any note in book.notes {
    is_about(note, feature)
      and note.hazard is :bend(_, noted)
      and (passage.hold is :missed_turn or passage.speed > gear_speed(noted) + 2)
  }
}

spec fn top_speed(severity: Gear, on_gravel: Bool) -> Int {
  gear_speed(if on_gravel { max(severity - 1, 1) } else { severity })
}

// Whether the driver left a straight after turning toward its edge as a false bend's card said to.
pub spec fn was_led_off(road: Road, book: Notebook, incident: Incident) -> Bool {
  incident.cause.feature is none
    and incident.cause.hold is not :steered_out
    and any turn in incident.outward_turns, note in book.notes {
      is_false_bend(road, book, note)
        and note.hazard is :bend(side, _)
        and side == turn.side
        and -15 <= turn.at - note.at <= 30
    }
}

// Whether a line of the results is the one that was judged, with a mishap that's at least as bad.
pub spec fn covers(listed: Finding, judged: Finding) -> Bool {
  listed.at == judged.at
    and listed.feature == judged.feature
    and listed.note == judged.note
    and listed.fault is some(kept)
    and judged.fault is some(fault)
    and Int(kept.mishap) >= Int(fault.mishap)
}

// Whether a line about a feature shows the note that was made for it, if any was, and no other. It
// must also be at the place where that note goes, since that's where a correction is written.
pub spec fn has_its_note(book: Notebook, finding: Finding) -> Bool {
  feature = finding.feature else return finding.note is none or finding.note?.at == finding.at
  if finding.at != feature.at { return false }
  if finding.note is some(note) { return book.notes.has(note) and is_about(note, feature) }
  every note in book.notes { not is_about(note, feature) }
}

spec fn is_about(note: Note, feature: Feature) -> Bool {
  note.at == feature.at and note.hazard.kind() == feature.hazard.kind()
}
