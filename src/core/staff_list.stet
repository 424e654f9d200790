// A delegation's staff, in the order that they keep their passes.
import server/store
import ./names { Name }

// `id` is also the id of their pass.
pub data Staffer { id: Text, name: Name, transferable: Bool }

pub type StaffList { ranked: List<Staffer> = [] }
pub StaffList is store.Row

pub fn StaffList.new() -> StaffList { StaffList {} }

pub fn StaffList.ranking(self) -> List<Staffer> { @ranked }

// In no particular order.
pub fn StaffList.ids(self) -> List<Text> { @ranked.map(staffer => staffer.id) }

pub fn StaffList.get(self, id: Str) -> Staffer? { @ranked.first_where(staffer => staffer.id == id) }

// Someone new goes to the bottom, and anyone else keeps their place.
pub fn StaffList.put(edit self, take staffer: Staffer) {
  match @ranked.find_where(other => other.id == staffer.id) {
    some(at) => @ranked[at] = staffer
    none => @ranked.push(staffer)
  }
}

pub fn StaffList.remove(edit self, id: Str) { @ranked.retain(staffer => staffer.id != id) }

// Returns false, and changes nothing, unless `ids` names each of the staff once.
pub fn StaffList.reorder(edit self, ids: [Text]) -> Bool {
  if ids.sorted() != @ids().sorted() { return false }
  places = Map.of_pairs(List.filled_by(ids.size, at => (ids[at], at)))
  @ranked.sort_by(staffer => places.get(staffer.id) else panic("every id is listed"))
  true
}
