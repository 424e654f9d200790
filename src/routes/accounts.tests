import server/scenarios { anonymous, as_user }
import ../scenes { with_server }

test "a name can't be an email address" with scenarios {
  with_server(() => {
    joined = anonymous().post("/join", `{"name":"ann@example.com","password":"a long password"}`)
    expect joined.text_at("error") == "invalid_name"
  })
}

test "logging out ends only the token that's sent" with scenarios {
  with_server(() => {
    credentials = `{"name":"ann","password":"a long password"}`
    first = as_user("ann").with_login(anonymous().post("/join", credentials))
    second = as_user("ann").with_login(anonymous().post("/login", credentials))
    expect first.post("/logout", "").status() == 204
    expect first.get("/championships").status() == 401
    expect second.get("/championships").status() == 200
  })
}
