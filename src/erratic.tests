// A third test driver, who pays no heed to the notes and makes every kind of mistake.
import ./car { Gear, tick }
import ./pilot
import ./race { Race }
import ./road { Road, Side, half_width }

pub type Steering = along_road | hands_off | holding(Side) | onto_verge(Side)

// One way of driving, which is kept up for between 0.2 s and about 15 s.
pub data Spell { length: u8, gear: Gear, steering: Steering }

pub type Spells = List<Spell> where 1 <= it.size <= 8

fn Spell.ticks(self) -> Int { 10 + Int(@length) * 3 }

// The spells are taken in turn, over and over.
fn spell_at(spells: Spells, time: Duration) -> Spell {
  var ticks = time.ms() / tick.ms() % spells.sum(spell => spell.ticks())
  for spell in spells {
    if ticks < spell.ticks() { return spell }
    ticks -= spell.ticks()
  }

  panic("the spells fill the time")
}

// Returns the steering key that was pressed, if any was.
pub fn work_controls(edit race: Race, road: Road, spells: Spells) -> Side? {
  spell = spell_at(spells, race.time)
  race.car.gear = spell.gear
  side = try match spell.steering {
    :along_road => pilot.chosen_side(race, road)
    :holding(held) => held
    :onto_verge(toward) if race.car.offset * toward.sign < half_width - 0.5 => toward
    :onto_verge(_) | :hands_off => none
  }

  race.car.steer(side)
  side
}
