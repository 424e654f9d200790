// A delegation, and everyone it has brought.
import ./names { Name }

// Whatever takes one place in the bracket, even if that's a single athlete. `sites` are its
// training halls and housing. Its venues come from the bracket.
pub data Team { name: Name, sites: List<Text> }

pub data Delegation {
  name: Name,
  teams: Map<Text, Team> = Map(),  // by code
}

pub const max_teams = 200
