// How many staff passes a delegation is allowed.
import json { Json }

pub type Headcount = Int where 0 <= it <= 1_000_000

// A delegation with at least this many athletes still competing is allowed this many staff. With no
// athletes it's allowed none.
pub data Step is Json { athletes: Headcount, staff: Headcount }
  where athletes >= 1, "must be for at least one athlete"

pub type Scale = List<Step>
  where it.size <= 1_000 and rises(it),
    "must have up to 1,000 steps, each with more athletes than the last and no fewer staff"

fn rises(steps: [Step]) -> Bool {
  every i in 1..steps.size {
    steps[i - 1].athletes < steps[i].athletes and steps[i - 1].staff <= steps[i].staff
  }
}

pub fn allowance(steps: [Step], athletes: Int) -> Headcount {
  claim every step in steps {
    if step.athletes <= athletes { step.staff <= result }
  }

  claim result == 0 or any step in steps { step.athletes <= athletes and step.staff == result }

  var most: Headcount = 0
  for step in steps {
    if step.athletes <= athletes { most = max(most, step.staff) }
  }

  most
}

// The fewest athletes whose allowance covers this place on the staff list, where the top one is 0.
pub fn athletes_needed(steps: Scale, rank: Int) -> Headcount? {
  claim if rank >= 0 {
    every athletes: Int {
      (rank < allowance(steps, athletes)) == (result is some(needed) and needed <= athletes)
    }
  }

  steps.first_where(step => rank < step.staff)?.athletes
}
