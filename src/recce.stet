// The recce, which is the slow daylight drive. The car steers itself while the player takes notes.
import ./notes { Note }
import ./road { Feature, Hazard, Kind, Road, Severity, Side }

pub table Pace | kmh: Int | title: Str {
  reversing    | -30      | "Reversing"
  stopped      | 0        | "Stopped"
  crawling     | 20       | "Crawling"
  steady       | 40       | "Steady"
  brisk        | 60       | "Brisk"
}

// What the player can tap. A bend's side and each note's place come from where the car is.
pub type Tap = severity(Severity) | crest | gravel

pub spec fn is_as_tapped(hazard: Hazard, tap: Tap) -> Bool {
  match tap {
    :severity(tapped) => hazard is :bend(_, noted) and noted == tapped
    :crest => hazard is :crest
    :gravel => hazard is :gravel
  }
}

spec fn side_of(hazard: Hazard) -> Side? {
  if hazard is :bend(side, _) { side } else { none }
}

// A tap counts for a feature from this many meters before it, until a little after its end.
const reach_ahead = 70
const reach_behind = 20

pub type Recce { pub readonly distance: F64 = 0.0, pub readonly pace: Pace = :steady }

pub fn Recce.new() -> Recce { Recce {} }

// The last whole meter that the car has passed.
pub fn Recce.at(self) -> Size { @distance.to_int_clamped(0, Size.largest()) }

pub fn Recce.speed_up(edit self) { @pace = Pace.all.get(Int(@pace) + 1) else @pace }

pub fn Recce.slow_down(edit self) { @pace = Pace.all.get(Int(@pace) - 1) else @pace }

pub fn Recce.is_at_finish(self, road: Road) -> Bool { @at() == road.length() }

// The car stops at either end of the road.
pub fn Recce.advance(edit self, road: Road, time: Duration) {
  wanted = @distance + F64(@pace.kmh) / 3.6 * time.float_seconds()
  @distance = wanted.clamp(0.0, F64(road.length()))
  if @distance != wanted { @pace = :stopped }
}

fn Recce.gap_to(self, at: Size) -> Int { (at - @at()).abs() }

// The feature that a tap would be about. Of two that are in reach, it's the one that starts nearer.
pub fn Recce.target(self, road: Road, kind: Kind) -> Feature? {
  road.features
    .filter(each => each.hazard.kind() == kind)
    .filter(each => each.at - reach_ahead <= @at() <= each.end + reach_behind)
    .min_by(each => @gap_to(each.at))
}

// A tap with nothing in reach still makes a note, for the place where the car is.
pub fn Recce.note_for(self, road: Road, tap: Tap) -> Note {
  claim is_as_tapped(result.hazard, tap)

  // It's noted at the nearest start of a feature of its kind that's in reach, if there is one, and
  // a bend is given that feature's side.
  spec in_reach = road.features.filter(each => {
    each.hazard.kind() == result.hazard.kind() and each.at - 70 <= @at() <= each.end + 20
  })

  claim if in_reach.is_empty() {
    result.at == @at()
  } else {
    any feature in in_reach {
      feature.at == result.at and side_of(feature.hazard) == side_of(result.hazard)
    }
  }

  claim every feature in in_reach { (result.at - @at()).abs() <= (feature.at - @at()).abs() }

  hazard: Hazard = match tap {
    :severity(severity) => :bend(@side_to_note(road), severity)
    :crest => :crest
    :gravel => :gravel
  }

  Note { at: @target(road, hazard.kind())?.at else @at(), hazard }
}

fn Recce.side_to_note(self, road: Road) -> Side {
  bends = road.features.filter(each => each.hazard is :bend(_, _))
  bend = @target(road, :bend) else bends.min_by(each => @gap_to(each.at))
  some(:bend(side, _)) = bend?.hazard else panic("every road has a bend")
  side
}

// The note that the player means to erase, which is the nearest one that a tap could have made.
pub fn Recce.nearest_note(self, road: Road, notes: [Note]) -> Note? {
  // It's within 70 m, or at the start of a feature that's in reach. None within 70 m is nearer.
  claim if result is some(chosen) {
    notes.has(chosen)
      and ((chosen.at - @at()).abs() <= 70 or any feature in road.features {
        feature.at == chosen.at and feature.at <= @at() <= feature.end + 20
      })
  }

  claim every note in notes {
    if (note.at - @at()).abs() <= 70 {
      result is some(chosen) and (chosen.at - @at()).abs() <= (note.at - @at()).abs()
    }
  }

  notes
    .filter(note => {
      @gap_to(note.at) <= reach_ahead or @target(road, note.hazard.kind())?.at == note.at
    })
    .min_by(note => @gap_to(note.at))
}
