// The game's state, and how it moves from one screen to the next. It knows nothing about drawing.
import ./road { Road, RoadNumber }

// The road is frozen because the whole App is copied for each event.
pub type App { pub readonly road: Frozen<Road> }

pub fn App.new(number: RoadNumber) -> App { App { road: Frozen.of(Road(number)) } }
