// Opens data that was saved while versions and layouts still counted in ones. It has four headings
// on page 21, where revision 2 moved them, an edition of those, and revision 3 waiting.
import server/scenarios { Reply }
import ./scenes { person, restore, with_server }

with scenarios

const old_files = embed "../test/old_data/"

fn with_old_data(scene: fn()) {
  with_server(() => {
    restore(Map.of(old_files, ((name, bytes)) => ("data/{name}", copy bytes)))
    scene()
  })
}

fn heading_at(term: Str) -> Reply {
  ann = person("ann")
  ann.get("/headings/{ann.get("/headings?starting_at={term}").text_at("headings.0.id")}")
}

test "old data keeps its versions and its layout, so its copies and revisions are still current" {
  with_old_data(() => {
    (eve, cats) = (person("eve"), heading_at("cats"))
    for reply in [eve.get("/page-maps"), eve.get("/publication")] {
      expect reply.int_at("layout") == 2 and reply.int_at("last_applied") == 2
    }

    expect cats.int_at("version") == 2 and cats.int_at("layout") == 2
    expect eve.put("/headings/{cats.text_at("id")}", cats.body).status() == 200
    expect eve.post("/page-maps/2/apply", "").json_at("already_applied") == "true"
    expect eve.post("/page-maps/3/apply", "").json_at("already_applied") == "false"
    expect heading_at("cats").json_at("locators") == `["31"]`
  })
}

test "old headings are listed in today's order" {
  with_old_data(() => {
    expect person("ann").get("/headings").text_at("headings.3.term") == "“Ode”"
  })
}

test "an old heading keeps its spellings, even through a move, until it's next edited" {
  with_old_data(() => {
    eve = person("eve")
    expect eve.post("/page-maps/3/apply", "").status() == 200
    (gotham, city) = (heading_at("Gotham"), heading_at("New"))
    expect city.text_at("term") == "New\u{a0}York" and gotham.text_at("see.0") == "New\u{a0}York"
    expect eve.post("/publication", "").status() == 201

    expect eve.put("/headings/{gotham.text_at("id")}", gotham.body).text_at("see.0") == "New York"
    expect eve.get("/faults").text_at("missing.0.heading") == "Gotham"
    expect eve.put("/headings/{city.text_at("id")}", city.body).text_at("term") == "New York"
    expect eve.post("/publication", "").status() == 201
  })
}
