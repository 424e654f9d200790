// A random delegation whose passes show when each staff place went out, for the random tests.
import random { Rng }
import ./bracket { Bracket }
import ./chance { random_party, random_scale, random_staffer, teams }
import ./delegation { Delegation, Team }
import ./passes { Situation }
import ./progress { Standing }
import ./samples { hour, situation }
import ./scale { Scale }
import ./site { GraceHours }
import ./staff_list { StaffList }

// A delegation with all but one of the teams. The village is always open to it, and has a year's
// grace, so every place that has gone out shows when.
pub data Nation { delegation: Delegation, scale: Scale }

pub fn random_nation(edit rng: Rng) -> Nation {
  var party = random_party(edit rng, teams[1..]), staff = StaffList()
  party.teams["undrawn"] = Team { name: "Undrawn", sites: ["village"] }
  for n in 0..8 { staff.put(random_staffer(edit rng, "s{n}"), hour(0)) }
  Nation {
    delegation: Delegation { name: "Nation", teams: party.teams, athletes: party.athletes, staff },
    scale: random_scale(edit rng),
  }
}

// How each place stands that the whole delegation's allowance reaches.
pub fn Nation.places(self, cup: Bracket, now: Moment) -> List<Standing> {
  grace = GraceHours { housing: 8_760 }
  all = Situation { ..situation(cup, 0), scale: @scale, grace, now }.passes(@delegation)
  all.staff.filter_map(pass => {
    village = try pass.doors.first_where(door => door.site == "village")
    if village.until is some(until) { Standing.out(until - 8_760h) } else { Standing.competing }
  })
}

// How a place should stand after a correction that leads on, from how it stood `before`, and would
// with the `right` result all along. If it was in, it counts from the correction. If it was out, it
// has the later of its two times.
pub fn after_correction(before: Standing, right: Standing, corrected: Moment) -> Standing {
  :out(due) = right else return :competing
  if before is :out(since) { :out(max(since, due)) } else { :out(corrected) }
}
