// Opens data that earlier builds saved. Each folder is named for the change that came just after
// the build that wrote it.
import server/scenarios { Reply }
import ./scenes {
  copy_of, delete_copy, get, person, post_apply, post_publication, post_undo, put_heading, restore,
  with_server,
}

with scenarios

// From when versions and layouts counted in ones. It has four headings on page 21, where revision 2
// moved them, an edition of those, and revision 3 waiting.
const before_random_stamps = embed "../test/data_before_random_stamps/"

// From just before subheadings. It has cats, felines with a reference to cats, and their edition.
const before_subheadings = embed "../test/data_before_subheadings/"

// From just before deletions were listed. It has cats, and diet under that. Dogs was deleted.
const before_undos = embed "../test/data_before_undos/"

// From just before numbers went by their value. The sample index, Apollo 8, Apollo 11 and moon,
// which refers to those two, were published. Then fish and diet were deleted, and a revision was
// applied that lacked page 12.
const before_numeric_order = embed "../test/data_before_numeric_order/"

fn with_data(files: [(Str, [u8])], scene: fn()) {
  with_server(() => {
    restore(Map.of(files, ((name, bytes)) => ("data/{name}", copy bytes)))
    scene()
  })
}

// The id of the first main heading that doesn't sort before `start`.
fn id_at(start: Str) -> Text {
  get("/headings?starting_at={start}").text_at("headings.0.id")
}

test "old data keeps its versions and its layout, so its copies and revisions are still current" {
  with_data(before_random_stamps, () => {
    (eve, cats) = (person("eve"), copy_of(id_at("cats")))
    for reply in [eve.get("/page-maps"), eve.get("/publication")] {
      expect reply.int_at("layout") == 2 and reply.int_at("last_applied") == 2
    }

    expect cats.int_at("version") == 2 and cats.int_at("layout") == 2
    expect put_heading(cats.text_at("id"), cats.body, by: "eve").status() == 200
    expect post_apply(2).json_at("already_applied") == "true"
    expect post_apply(3).json_at("already_applied") == "false"
    expect copy_of(id_at("cats")).json_at("locators") == `["31"]`
  })
}

test "old headings are listed in today's order" {
  with_data(before_random_stamps, () => {
    expect get("/headings").text_at("headings.3.term") == "“Ode”"
  })
}

test "an old heading keeps its spellings, even through a move, until it's next edited" {
  with_data(before_random_stamps, () => {
    eve = person("eve")
    expect post_apply(3).status() == 200
    (gotham, city) = (copy_of(id_at("Gotham")), copy_of(id_at("New")))
    expect city.text_at("term") == "New\u{a0}York" and gotham.text_at("see.0") == "New\u{a0}York"
    expect post_publication().status() == 201

    expect put_heading(gotham.text_at("id"), gotham.body, by: "eve").text_at("see.0") == "New York"
    expect eve.get("/faults").text_at("missing.0.heading") == "Gotham"
    expect put_heading(city.text_at("id"), city.body, by: "eve").text_at("term") == "New York"
    expect post_publication().status() == 201
  })
}

test "data from before subheadings keeps its references and its edition, and its copies are current" {
  with_data(before_subheadings, () => {
    id = "066463e5eb54e8573e190c6e8ecf643c"
    kept = "\{\"id\":\"{id}\"," + `"version":1,"layout":0,"term":"cats","locators":["1"],"see":[]}`
    cats = copy_of(id_at("cats"))
    expect cats.json_at("parent") == "null" and cats.json_at("path") == `["cats"]`
    expect put_heading(id, kept).status() == 200
    expect copy_of(id_at("felines")).json_at("see") == `["cats"]`

    edition = get("/publication")
    expect edition.json_at("headings.0")
      == `{"term":"cats","locators":["1"],"see":[],"subheadings":[]}`
    expect edition.json_at("headings.1")
      == `{"term":"felines","locators":[],"see":["cats"],"subheadings":[]}`
    expect post_publication().status() == 201
  })
}

test "data from before deletions were listed opens with an empty list" {
  with_data(before_undos, () => {
    diet = "066464b4c7091026c726c2abb8c841be"
    expect get("/deleted").body == `{"headings":[]}`
    expect get("/headings").int_at("headings.size") == 2

    expect delete_copy(copy_of(diet)).status() == 204
    expect get("/deleted").json_at("headings.0.path") == `["cats","diet"]`
  })
}

test "data from before numbers went by value is listed in today's order, and what's saved keeps its own" {
  with_data(before_numeric_order, () => {
    (listed, edition) = (get("/headings"), get("/publication"))
    expect listed.text_at("headings.0.term") == "Apollo 8"
    expect edition.text_at("headings.0.term") == "Apollo 11"
    expect copy_of(id_at("moon")).json_at("see") == `["Apollo 11","Apollo 8"]`

    dogs = `{"version":184261606,"layout":640765531,"term":"dogs","locators":["2"],"see":[]}`
    expect put_heading("066467a81e5c3825f288d2241324bad2", dogs).status() == 200
  })
}

test "a heading that an earlier build couldn't bring back comes back without its lost page" {
  with_data(before_numeric_order, () => {
    deleted = get("/deleted")
    for at in 0..2 { expect deleted.int_at("headings.{at}.version") == 1 }

    id = deleted.text_at("headings.0.id")
    lost = `[{"revision":1,"pages":["12"]}]`
    expect post_undo(id, 1).json_at("lost") == lost
    diet = post_undo(id, 1, "drop_lost=true")
    expect diet.json_at("lost") == lost and diet.json_at("heading.locators") == `["20-21","30"]`
    expect diet.json_at("heading.see") == `["dogs"]`
  })
}
