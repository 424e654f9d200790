// Who may found a championship.
import settings
import server/members { Members }

// The members' names, or none if anyone may.
pub data Founders { names: List<Text>? }

pub fn from_settings() -> Founders {
  // `settings` takes an empty value as unset, but here that names nobody.
  if Env.get("FOUNDERS") is none { return Founders { names: none } }
  Founders { names: settings.list("FOUNDERS") else [] }
}

pub fn may_found(accounts: Members, member: Str) -> Bool {
  founders = settings.Given<Founders>.get()
  names = founders.names else return true
  names.any(name => accounts.by_name(name)?.id == member)
}
