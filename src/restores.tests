// What becomes of the copies that people hold, when the data is restored from a backup.
import server/scenarios { Reply, send_sigterm, start }
import ./scenes {
  add_heading, add_revision, back_up, copy_of, current_layout, delete_copy, delete_version, get,
  move_pages, page_map, person, post_apply, post_publication, post_undo, put_revision, refusal,
  restore, save_with, shifted, with_server,
}

with scenarios

test "a copy from an undone edit can't overwrite or delete a colleague's later work" {
  with_server(() => {
    cats = add_heading("cats", ["1"])
    backup = back_up()
    kept = save_with(copy_of(cats), "locators", "[1,2]")
    restore(backup)
    expect save_with(copy_of(cats), "locators", "[1,50]").status() == 200

    expect refusal(save_with(kept, "locators", "[1,2,3]")) == "409 outdated_version"
    expect refusal(delete_copy(kept)) == "409 outdated_version"
    expect copy_of(cats).json_at("locators") == `["1","50"]`
  })
}

test "a copy from an undone edit can't delete a heading that has since moved" {
  with_server(() => {
    cats = add_heading("cats", ["1"])
    backup = back_up()
    kept = save_with(copy_of(cats), "locators", "[1,2]")
    restore(backup)
    move_pages(1, shifted(0, 20))

    expect refusal(delete_copy(kept)) == "409 outdated_version"
  })
}

test "page numbers from an undone move are refused, though its revision's number is used again" {
  with_server(() => {
    (ann, cats) = (person("ann"), add_heading("cats", ["1"]))
    backup = back_up()
    move_pages(1, shifted(0, 10))
    kept = copy_of(cats)
    restore(backup)
    move_pages(1, shifted(0, 20))

    undone = kept.int_at("layout")
    dogs = "\{\"layout\":{undone},\"term\":\"dogs\",\"locators\":[11]}"
    expect refusal(save_with(kept, "locators", "[11]")) == "409 outdated_layout"
    expect refusal(ann.post("/headings", dogs)) == "409 outdated_layout"
    expect refusal(put_revision(2, shifted(undone, 1))) == "409 outdated_layout"
    expect copy_of(cats).json_at("locators") == `["21"]`
  })
}

test "a page map from an undone layout is told so, whatever its number" {
  with_server(() => {
    backup = back_up()
    move_pages(1, shifted(0, 10))
    from_undone = shifted(current_layout(), 1)
    restore(backup)
    expect refusal(put_revision(2, from_undone)) == "409 outdated_layout"
    move_pages(1, shifted(0, 20))
    expect refusal(put_revision(1, from_undone)) == "409 outdated_layout"

    // From a layout that's only past, the number is still looked at first.
    expect refusal(put_revision(1, shifted(0, 1))) == "409 revision_taken"
    expect refusal(put_revision(3, shifted(0, 1))) == "409 wrong_number"
  })
}

test "a late apply applies whichever table has its number after a restore" {
  with_server(() => {
    (cats, backup) = (add_heading("cats", ["1"]), back_up())
    move_pages(1, page_map(0, "1:5"))
    restore(backup)
    add_revision(1, page_map(0, "1:9"))

    for already_applied in ["false", "true"] {
      resent = post_apply(1)
      expect resent.status() == 200 and resent.json_at("already_applied") == already_applied
    }

    expect copy_of(cats).json_at("locators") == `["9"]`
  })
}

test "an undo can't tell apart two deletions of one version, across a restore" {
  with_server(() => {
    (dogs, backup) = (add_heading("dogs", ["2"]), back_up())
    expect delete_version(dogs, 1, by: "ann").status() == 204
    first = get("/deleted").int_at("headings.0.version")
    restore(backup)
    expect delete_version(dogs, 1, by: "bo").status() == 204

    back = post_undo(dogs, first, by: "ann")
    expect back.status() == 200 and back.json_at("locators") == `["2"]`
  })
}

test "a copy that's current in the backup is current again" {
  with_server(() => {
    first = copy_of(add_heading("cats", ["1"]))
    backup = back_up()
    move_pages(1, shifted(0, 10))
    restore(backup)
    send_sigterm()
    start([])

    expect get("/page-maps").body
      == `{"layout":0,"last_applied":0,"next_revision":1,"revisions":[]}`
    expect save_with(first, "locators", "[1,2]").status() == 200
  })
}

test "a restart outdates nothing" {
  with_server(() => {
    (eve, cats) = (person("eve"), add_heading("cats", ["1"]))
    move_pages(1, shifted(0, 10))
    kept = copy_of(cats)
    send_sigterm()
    start([])

    expect post_apply(1).json_at("already_applied") == "true"
    expect save_with(kept, "locators", "[11,12]").status() == 200
    expect post_publication().status() == 201
    edition = eve.get("/publication")
    expect edition.int_at("last_applied") == 1 and edition.int_at("layout") == kept.int_at("layout")
  })
}
