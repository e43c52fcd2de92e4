// The ladder of limits, and how one settlement moves a jeweler on it.
import json { Json }
import time { Date }
import ./rupees { Value }

pub const max_rungs = 10

pub type RungName = Text
  where not it.is_blank() and it.char_count() <= 20, "Enter a name of up to 20 characters."

pub data Rung { name: RungName, limit: Value }

// The lowest rung comes first. Elsewhere a rung goes by its number, which counts from 1.
pub data Ladder { rungs: List<Rung> }
  where 1 <= rungs.size <= max_rungs, "A ladder has from 1 to 10 rungs.",
    limits_rise(rungs), "Each rung's limit has to be higher than the one before it."

// The whole team may see all of it.
pub Ladder is Json
pub Rung is Json

pub fn limits_rise(rungs: [Rung]) -> Bool {
  claim result == every i in 1..rungs.size { rungs[i - 1].limit < rungs[i].limit }

  for i in 1..rungs.size {
    if rungs[i].limit <= rungs[i - 1].limit { return false }
  }

  true
}

pub fn Ladder.top(self) -> Int { @rungs.size }

pub fn Ladder.rung(self, number: Int) -> Rung {
  require 1 <= number <= @top()

  @rungs[number - 1]
}

// How a parcel was settled. The first two are on time.
pub type Outcome = bought | all_returned | late

pub fn outcome(due: Date, settled_on: Date, bought: Int) -> Outcome {
  claim (result == :bought) == (settled_on <= due and bought > 0)
  claim (result == :late) == (due < settled_on)

  if settled_on > due { :late } else if bought > 0 { :bought } else { :all_returned }
}

pub fn Ladder.step(self, rung: Int, how: Outcome) -> Int {
  require 1 <= rung <= @top()
  claim if how == :bought and rung < @rungs.size {
    result == rung + 1
  } else if how == :late and rung > 1 {
    result == rung - 1
  } else {
    result == rung
  }

  // Being late never earns a higher limit, and being on time never costs any.
  claim if how == :late {
    @rungs[result - 1].limit <= @rungs[rung - 1].limit
  } else {
    @rungs[result - 1].limit >= @rungs[rung - 1].limit
  }

  match how {
    :bought => min(rung + 1, @top())
    :all_returned => rung
    :late => max(rung - 1, 1)
  }
}
