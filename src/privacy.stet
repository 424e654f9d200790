// Proves that what a manager can look up doesn't depend on other delegations. Nothing calls this.
part of access

type Outcome<T, E> = found(T) | refused(E)

fn outcome<T, E>(look_up: fn() -> T fails E) -> Outcome<T, E> {
  :found(look_up() catch refusal { return :refused(refusal) })
}

// Handlers reach people only by these two lookups. Neither's answer or refusal changes, whatever is
// saved for another delegation.
pub fn other_delegations_change_no_lookup(
  edit state: State,
  manager: Viewer,
  asked: Str,
  now: Moment,
  other: Text,
  people: Delegation,
) -> ProofOnly<Bool> fails nothing {
  claim result

  if not (manager.role is :manager(own) and own != other) { return proof_only(true) }
  before = (
    outcome(() => manager.delegation(state, asked)),
    outcome(() => manager.pass(state, asked, now)),
  )
  state.save_delegation(manager.reader.owner, other, people)
  after = (
    outcome(() => manager.delegation(state, asked)),
    outcome(() => manager.pass(state, asked, now)),
  )
  proof_only(identical(before, after))
}
