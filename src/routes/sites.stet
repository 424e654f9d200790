// A championship's venues, training halls and housing.
import error
import json { Json }
import server/http { Request, Response, SignedIn }
import server/private_rows { Private }
import server/verbs { Verbs }
import ../access
import ../core/names { Code }
import ../core/site { Kind, Site }
import ../state { database }

pub fn add_routes(edit router: http.Router<Text>) {
  router.read("GET /championships/:championship/sites", list)

  // allow(mass-assignment): organizers set every field of a site
  router.write("PUT /championships/:championship/sites/:site", put)
  router.write("DELETE /championships/:championship/sites/:site", delete)
}

data SiteView is Json { code: Text, name: Text, kind: Kind }
data SiteList is Json { sites: List<SiteView> }

fn view(code: Str, site: Site) -> SiteView { SiteView { code, name: site.name, kind: site.kind } }

fn list(caller: SignedIn<Text>, request: Request, championship: Str) -> SiteList {
  database.read(request, state => {
    sites = access.viewer(state, caller, championship).sites(state)
    SiteList { sites: sites.map((code, site) => view(code, site)) }
  })
}

fn put(
  caller: SignedIn<Text>,
  request: Request,
  championship: Str,
  site: Code,
  body: Site,
) -> Response {
  database.write(request, caller, (state, tx) => {
    sites = access.organizer(state, tx, championship).sites(state)
    if sites.get(site) is some(was) and was.kind != body.kind {
      fail error.conflict("a site can't change its kind", code: "kind_is_fixed")
    }

    state.sites.put((championship, site), Private(championship, body))
    http.json_of(200, view(site, body))
  })
}

fn delete(caller: SignedIn<Text>, request: Request, championship: Str, site: Code) -> Response {
  database.write(request, caller, (state, tx) => {
    organizer = access.organizer(state, tx, championship)
    _ = organizer.site(state, site)
    if state.delegations.count_by(it => it.site, (championship, site)) > 0 {
      fail error.conflict("a team still uses the site", code: "in_use")
    }

    if organizer.bracket(state).matches.any(game => game.fixture.venue == site) {
      fail error.conflict("a match is played at the site", code: "in_use")
    }

    state.sites.remove((championship, site))
    http.empty(204)
  })
}
