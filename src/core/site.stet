// The places that a pass can open.
import json { Json }
import ./names { Name }

pub type Kind = venue | training_hall | housing
pub data Site is Json { name: Name, kind: Kind }

pub type Hours = Int where 0 <= it <= 8_760

// How long each kind of site stays open after elimination.
pub data GraceHours is Json { venue: Hours = 4, training_hall: Hours = 24, housing: Hours = 48 }

pub fn GraceHours.at(self, kind: Kind) -> Duration {
  claim if kind is :venue { result == 1h * @venue }
  claim if kind is :training_hall { result == 1h * @training_hall }
  claim if kind is :housing { result == 1h * @housing }

  hours = match kind {
    :venue => @venue
    :training_hall => @training_hall
    :housing => @housing
  }

  1h * hours
}

pub fn GraceHours.longest(self) -> Duration {
  claim every kind: Kind { @at(kind) <= result }
  claim result == @at(:venue) or result == @at(:training_hall) or result == @at(:housing)

  1h * max(@venue, max(@training_hall, @housing))
}
