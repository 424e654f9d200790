// Tests of the whole server. Each finds every route by itself.
import server/access_test { Customer }
import server/request_search
import server/scenarios
import ./scenes { sign_up, with_server }

// A customer is one championship. If a test can't make a route work, send that route a request
// here.
fn set_up_customer(name: Str) -> Customer { Customer { people: [sign_up(name)] } }

test "each route keeps championships apart" with scenarios {
  set_time_limit(5m)
  access_test.run(with_server, set_up_customer)
}

test "no sequence of requests breaks a rule" (seed: request_search.Seed) with scenarios {
  request_search.run(with_server, seed, set_up_customer)
}
