import server/scenarios { anonymous }
import ../scenes { with_server }

test "a name can't be an email address" with scenarios {
  with_server(() => {
    joined = anonymous().post("/join", `{"name":"ann@example.com","password":"a long password"}`)
    expect joined.text_at("error") == "invalid_name"
  })
}
