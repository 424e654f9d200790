import server/scenarios { stored_rows }
import ../scenes { found, with_server }

test "a championship is renamed, and deleted with its roles" with scenarios {
  with_server(() => {
    cup = found("olga")
    expect cup.patch("", `{"name":"Worlds"}`).status() == 200
    expect cup.get("").text_at("name") == "Worlds"

    expect cup.delete("").status() == 204
    expect cup.get("").status() == 404
    expect stored_rows("roles").is_empty()
  })
}
