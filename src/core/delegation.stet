// A delegation, and everyone it has brought.
import ./names { Name }
import ./staff_list { StaffList }

// Whatever takes one place in the bracket, even if that's a single athlete. `sites` are its
// training halls and housing. Its venues come from the bracket.
pub data Team { name: Name, sites: List<Text> }

// `id` is also the id of their pass. An athlete may be in several teams, as for singles and
// doubles.
pub data Athlete { id: Text, name: Name, teams: List<Text> }

pub data Delegation {
  name: Name,
  teams: Map<Text, Team> = Map(),  // by code
  athletes: List<Athlete> = [],
  staff: StaffList = StaffList(),
}

pub const max_teams = 200
pub const max_athletes = 1_000
pub const max_staff = 1_000
