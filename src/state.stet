// The stored data, and the rules that every change to it has to pass.
import server/private_rows { Private }
import server/saved_state { Tx }
import server/store
import ./core/names { Name }

pub data Championship { founder: Text, name: Name }
pub data ChampionshipIndexes { founder: store.Index<Text> }

pub ChampionshipIndexes is store.Indexes<Text, Private<Championship>> {
  fn add_keys(edit self, _id: Text, stored: Private<Championship>) {
    @founder.add(stored.read_for_index(@founder).founder)
  }
}

// Each key begins with a championship's id, which is also the owner of each `Private` row. Only
// access.stet can look inside those.
pub type State {
  pub championships: store.Table<Text, Private<Championship>, store.InMemory, ChampionshipIndexes> =
    store.Table(),
}

pub State is store.Tables

pub const database = saved_state.Database<State>.new()

pub State is saved_state.Stored {
  keeps_members = true

  fn rules(_before: State, after: State, edit tx: Tx) {
    // A new table won't compile until it's listed here.
    State { championships } = after

    tx.guard_rule(
      "a member founds at most 50 championships",
      championships.count_by(it => it.founder, tx.user_id) <= 50,
      message: "You have too many championships.",
    )
  }
}
