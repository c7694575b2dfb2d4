// How notes, places and times are written for the player.
import extra/tui { Color }
import ./logbook { Obstacle }
import ./road { Hazard, Severity }

pub table nickname(severity: Severity) -> Str {
  1    => "hairpin"
  2    => "tight"
  3    => "square"
  4    => "medium"
  5    => "fast"
  else => "kink"
}

pub table severity_color(severity: Severity) -> Color {
  1    => :numbered(203)
  2    => :numbered(208)
  3    => :numbered(220)
  4    => :numbered(190)
  5    => :numbered(83)
  else => :numbered(87)
}

pub fn hazard_name(hazard: Hazard) -> Text {
  match hazard {
    :gravel => "GRAVEL"
    :crest => "CREST"
    :bend(side, severity) => "{side.name.upper_ascii()} {severity}"
  }
}

pub fn hazard_color(hazard: Hazard) -> Color {
  match hazard {
    :gravel => :numbered(180)
    :crest => :numbered(213)
    :bend(_, severity) => severity_color(severity)
  }
}

pub table obstacle_name(obstacle: Obstacle) -> Str {
  :damaged         => "damaged"
  :changed_outside => "changed outside the game"
}

pub fn note_count(count: Size) -> Text {
  if count == 0 { "no notes" } else { count.with_noun("note", "notes") }
}

pub fn kilometers(meters: Size) -> Text { "{meters / 1000}.{(meters % 1000 / 10).zero_pad(2)} km" }

expect kilometers(1057) == "1.05 km"

pub fn stopwatch(time: Duration) -> Text {
  hundredths = time.ms() / 10
  "{hundredths / 6000}:{(hundredths / 100 % 60).zero_pad(2)}.{(hundredths % 100).zero_pad(2)}"
}

expect stopwatch(65040ms) == "1:05.04"

pub fn gap_to_ghost(gap: Duration) -> Text {
  if gap == 0s { return "Level with the ghost" }
  "{gap.float_seconds().abs().to_fixed(2)} s {if gap > 0s { "behind" } else { "ahead of" }} the ghost"
}

expect gap_to_ghost(1500ms) == "1.50 s behind the ghost"
expect gap_to_ghost(0s - 20ms) == "0.02 s ahead of the ghost"
