import server/scenarios { anonymous, kill, start }
import ./scenes { person, refusal, with_server }

with scenarios

test "a new heading is tidied, and its term stays taken after a crash" {
  with_server(() => {
    added = person("ann").post(
      "/headings",
      `{"term":" cats ","locators":["40-43",12,"12"],"see":["pets","Lions","pets "]}`,
    )
    expect added.status() == 201 and added.text_at("term") == "cats"
    expect added.json_at("locators") == `["12","40-43"]`
    expect added.json_at("see") == `["Lions","pets"]`

    kill()
    start([])
    expect refusal(person("eve").post("/headings", `{"term":"cats"}`)) == "409 term_taken"
  })
}

test "a malformed heading is refused, with the field at fault" {
  with_server(() => {
    for (field, body) in [
      ("term", `{"term":"  "}`),
      ("locators[1]", `{"term":"cats","locators":["1","9-3"]}`),
      ("see", `{"term":"cats","see":["a\u0000"]}`),
    ] {
      reply = person("ann").post("/headings", body)
      expect reply.status() == 400 and reply.text_at("field") == field
    }
  })
}

test "a heading can't be added without a known token" {
  with_server(() => {
    for stranger in [anonymous(), person("mallory")] {
      expect stranger.post("/headings", `{"term":"cats"}`).status() == 401
    }
  })
}
