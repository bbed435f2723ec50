import server/scenarios { anonymous, kill, start }
import ./scenes { person, refusal, with_server }

with scenarios

test "a new heading is tidied, and its term stays taken after a crash" {
  with_server(() => {
    added = person("ann").post(
      "/headings",
      `{"term":" cats ","locators":["40-43",12,"12"],"see":["pets","Lions","pets "]}`,
    )
    expect added.status() == 201 and added.text_at("term") == "cats"
    expect added.json_at("locators") == `["12","40-43"]`
    expect added.json_at("see") == `["Lions","pets"]`

    kill()
    start([])
    expect refusal(person("eve").post("/headings", `{"term":"cats"}`)) == "409 term_taken"
  })
}

test "a malformed heading is refused, with the field at fault" {
  with_server(() => {
    for (field, body) in [
      ("term", `{"term":"  "}`),
      ("locators[1]", `{"term":"cats","locators":["1","9-3"]}`),
      ("see", `{"term":"cats","see":["a\u0000"]}`),
    ] {
      reply = person("ann").post("/headings", body)
      expect reply.status() == 400 and reply.text_at("field") == field
    }
  })
}

test "a heading can't be added without a known token" {
  with_server(() => {
    for stranger in [anonymous(), person("mallory")] {
      expect stranger.post("/headings", `{"term":"cats"}`).status() == 401
    }
  })
}

test "colleagues read each other's headings, in alphabetical order and a page at a time" {
  with_server(() => {
    (ann, bo) = (person("ann"), person("bo"))
    added = ["fig", "Éclair", "apple", "Fig"].map(term => {
      ann.post("/headings", json.object().put("term", term).finish())
    })

    expect bo.get("/headings/{added[0].text_at("id")}").body == added[0].body
    expect refusal(bo.get("/headings/nothing")) == "404 not_found"

    first = bo.get("/headings?limit=3")
    expect terms_in(first) == ["apple", "Éclair", "Fig"]
    rest = bo.get("/headings?limit=3&cursor={first.text_at("next")}")
    expect terms_in(rest) == ["fig"] and rest.json_at("next") == "null"
    expect terms_in(bo.get("/headings?starting_at=fig")) == ["Fig", "fig"]
  })
}

fn terms_in(reply: scenarios.Reply) -> List<Text> {
  List.filled_by(reply.int_at("headings.size"), at => reply.text_at("headings.{at}.term"))
}
