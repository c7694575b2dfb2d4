// Where the player is in the list of their roads.
import ./road { RoadNumber }

pub type RoadList {
  pub selected: Size,
  pub to_forget: RoadNumber? = none,  // while the player is being asked about it
  digits: Text = "",
}

// Starts on the current road if that's listed, and otherwise at the top.
pub fn RoadList.new(listed: [RoadNumber], current: RoadNumber) -> RoadList {
  RoadList { selected: listed.find(current) else 0 }
}

pub fn RoadList.typed(self) -> RoadNumber? { road.parse_number(@digits) }

// Ignores a digit that would make the number too large.
pub fn RoadList.type_digit(edit self, digit: Char) {
  longer = "{@digits}{digit}"
  if road.parse_number(longer) is not none { @digits = longer }
}

pub fn RoadList.take_back_digit(edit self) { _ = @digits.pop() }
