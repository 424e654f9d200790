// A delegation's staff, in the order that they keep their passes.
import json { Json }
import server/store
import ./names { Name }

// `id` is also the id of their pass.
pub data Staffer { id: Text, name: Name, transferable: Bool }

// At `due`, these two swap places on the list.
pub data Transfer is Json { id: Text, from: Text, to: Text, due: Moment }

pub type TransferRefusal =
  | unknown_staff
  | not_transferable
  | not_active
  | already_active
  | already_booked

// Nothing runs at night. A read applies the transfers that are due, and an edit first saves them in
// `ranked`.
pub type StaffList { ranked: List<Staffer> = [], transfers: List<Transfer> = [] }

pub StaffList is store.Row

pub fn StaffList.new() -> StaffList { StaffList {} }

pub fn StaffList.ranking(self, now: Moment) -> List<Staffer> {
  // Transfers add and lose nobody, move only transferable passes, and do nothing until they're due.
  claim is_permutation(result, @ranked)
  claim every rank, staffer in @ranked { staffer.transferable or result[rank] == staffer }
  claim every rank, staffer in @ranked {
    result[rank] == staffer
      or @transfers.any(transfer => transfer.due <= now and transfer.involves(staffer.id))
  }

  var ranked = @ranked
  for transfer in @transfers {
    if transfer.due <= now { transfer.apply(edit ranked) }
  }

  ranked
}

fn Transfer.apply(self, edit ranked: List<Staffer>) {
  giver = ranked.find_where(staffer => staffer.id == @from and staffer.transferable) else return
  receiver = ranked.find_where(staffer => staffer.id == @to and staffer.transferable) else return

  // A later ranking may have put the receiver ahead already.
  if giver < receiver { ranked.swap(giver, receiver) }
}

fn Transfer.involves(self, id: Str) -> Bool { @from == id or @to == id }

pub fn StaffList.pending(self, now: Moment) -> List<Transfer> {
  @transfers.filter(transfer => now < transfer.due)
}

fn StaffList.settle(edit self, now: Moment) {
  self = StaffList { ranked: @ranking(now), transfers: @pending(now) }
}

// In no particular order.
pub fn StaffList.ids(self) -> List<Text> { @ranked.map(staffer => staffer.id) }

pub fn StaffList.get(self, id: Str) -> Staffer? { @ranked.first_where(staffer => staffer.id == id) }

// Someone new goes to the bottom, and anyone else keeps their place.
pub fn StaffList.put(edit self, take staffer: Staffer, now: Moment) {
  @settle(now)
  if not staffer.transferable {
    @transfers.retain(transfer => not transfer.involves(staffer.id))
  }

  match @ranked.find_where(other => other.id == staffer.id) {
    some(at) => @ranked[at] = staffer
    none => @ranked.push(staffer)
  }
}

pub fn StaffList.remove(edit self, id: Str, now: Moment) {
  // Only that person and their waiting transfers go, and the rest keep their order.
  claim @ranking(now) == (old self).ranking(now).filter(staffer => staffer.id != id)
  claim @pending(now) == (old self).pending(now).filter(it => it.from != id and it.to != id)

  @settle(now)
  @transfers.retain(transfer => not transfer.involves(id))
  @ranked.retain(staffer => staffer.id != id)
}

// Returns false, and changes nothing, unless `ids` names each of the staff once.
pub fn StaffList.reorder(edit self, ids: [Text], now: Moment) -> Bool {
  claim result or identical(self, old self)
  claim is_permutation(@ranked, old @ranked)

  if ids.sorted() != @ids().sorted() { return false }
  @settle(now)
  places = Map.of_pairs(List.filled_by(ids.size, at => (ids[at], at)))
  @ranked.sort_by(staffer => places.get(staffer.id) else panic("every id is listed"))
  true
}

// `allowance` is how many of the top places have active passes.
pub fn StaffList.book(edit self, take transfer: Transfer, allowance: Int, now: Moment) {
  // It goes from a transferable pass that's active to one that isn't, and neither has another
  // waiting.
  claim if succeeds {
    any rank, giver in (old self).ranking(now) {
      giver.id == transfer.from and giver.transferable and rank < allowance
    }
  }

  claim if succeeds {
    any rank, receiver in (old self).ranking(now) {
      receiver.id == transfer.to and receiver.transferable and rank >= allowance
    }
  }

  claim if succeeds {
    every other in (old self).pending(now) {
      every id in [transfer.from, transfer.to] { other.from != id and other.to != id }
    }
  }

  // Booking it moves nobody yet.
  claim if succeeds and now < transfer.due {
    @ranking(now) == (old self).ranking(now)
      and @pending(now) == (old self).pending(now) + [transfer]
  }

  @settle(now)
  giver = @ranked.find_where(it => it.id == transfer.from) else fail TransferRefusal.unknown_staff
  receiver = @ranked.find_where(it => it.id == transfer.to) else fail TransferRefusal.unknown_staff
  if not (@ranked[giver].transferable and @ranked[receiver].transferable) {
    fail TransferRefusal.not_transferable
  }

  if giver >= allowance { fail TransferRefusal.not_active }
  if receiver < allowance { fail TransferRefusal.already_active }
  if @transfers.any(other => other.involves(transfer.from) or other.involves(transfer.to)) {
    fail TransferRefusal.already_booked
  }

  @transfers.push(transfer)
}

// Returns false if no such transfer is waiting.
pub fn StaffList.cancel(edit self, id: Str, now: Moment) -> Bool {
  @settle(now)
  _ = @transfers.remove(@transfers.find_where(transfer => transfer.id == id) else return false)
  true
}
