// The rules that every change to the stored data has to follow, grouped by how they're checked.
part of state

pub State is saved_state.Stored {
  // A `proved require` has to stay in this function to be proved of the routes.
  fn rules(before: State, after: State, edit tx: Tx) {
    // These are proved of every route, and run too.
    kept_versions =
      tx.keeps_rule("a heading that changes gets a higher version", versions_rise(before, after))
    proved require kept_versions

    kept_deletions =
      tx.keeps_rule("a deleted heading is listed as it was", listed_as_it_was(before, after))
    proved require kept_deletions

    kept_revisions =
      tx.keeps_rule("a revision changes only by being applied", revisions_are_fixed(before, after))
    proved require kept_revisions

    kept_layout = tx.keeps_rule(
      "the layout only moves on, by a revision made from it",
      layout_follows(before, after),
    )
    proved require kept_layout

    kept_applied = tx.keeps_rule(
      "a revision is applied only as the layout moves to it",
      applied_is_layout(before, after),
    )
    proved require kept_applied

    kept_sound =
      tx.keeps_rule("an edition has no faulty references", editions_are_sound(before, after))
    proved require kept_sound

    // These are only proved, since running them would repeat a move or go through a whole table.
    if not tx.skips_proof {
      proved require headings_move_with_layout(before, after)
      proved require if before.is_well_numbered() { after.is_well_numbered() }
      proved require if nesting.is_sound(before) { nesting.is_sound(after) }
      proved require if deletions.is_sound(before) { deletions.is_sound(after) }
    }

    // These are only run.
    tx.guard_rule(
      "an indexer changes only headings and the list of deleted ones",
      tx.role >= access.editor_role or only_headings_and_deleted_change(before, after),
    )
    tx.guard_rule(
      "versions and layouts stay below 2^53",
      stamps_fit(before, after),
      message: "a version or a layout can't reach 2^53",
    )
    quotas.guard(after, edit tx)
  }
}

fn versions_rise(before: State, after: State) -> Bool {
  after.headings.all_changes(before.headings, (id, old_heading, new_heading) => {
    now = new_heading else return true
    if old_heading is some(was) { return now == was or now.version > was.version }
    deletion = before.deleted.get(id) else return true
    now.version > deletion.heading.version
  })
}

// An undo relies on this to know which moves a heading has missed.
fn listed_as_it_was(before: State, after: State) -> Bool {
  after.deleted.all_changes(before.deleted, (id, old_deletion, new_deletion) => {
    now = new_deletion else return true
    if old_deletion is some(was) { return now == was }
    before.headings.get(id) == now.heading and now.last_applied == before.layout.revision
  })
}

// So an editor who applies a revision gets the table that they saw.
fn revisions_are_fixed(before: State, after: State) -> Bool {
  after.revisions.all_changes(before.revisions, (_, old_revision, new_revision) => {
    was = old_revision else return true
    new_revision == Revision { ..was, is_applied: true }
  })
}

fn layout_follows(before: State, after: State) -> Bool {
  after.layout == before.layout
    or (after.layout.stamp > before.layout.stamp
      and after.layout.revision > before.layout.revision
      and before.revisions.get(after.layout.revision) is some(pending)
      and pending.from_layout == before.layout.stamp
      and not pending.is_applied
      and after.revisions.get(after.layout.revision)?.is_applied == true)
}

// Otherwise a revision could be used up without moving anything.
fn applied_is_layout(before: State, after: State) -> Bool {
  after.revisions.all_changes(before.revisions, (number, old_revision, new_revision) => {
    is_newly_applied = new_revision?.is_applied == true and old_revision?.is_applied != true
    not is_newly_applied or (after.layout.revision == number and after.layout != before.layout)
  })
}

fn editions_are_sound(before: State, after: State) -> Bool {
  after.editions.all_changes(before.editions, (_, _, new_edition) => {
    edition = new_edition else return true
    references.faults(outlines.listings_in(edition.lines)).is_empty()
  })
}

fn only_headings_and_deleted_change(before: State, after: State) -> Bool {
  // A new field won't compile until it's listed here, so decide whether an indexer may change it.
  State { headings: _, deleted: _, revisions, layout, editions, last_edition } = after
  last_edition == before.last_edition
    and editions.all_changes(before.editions, (_, _, _) => false)
    and layout == before.layout
    and revisions.all_changes(before.revisions, (_, _, _) => false)
}

fn stamps_fit(before: State, after: State) -> Bool {
  after.layout.stamp <= stamps.max_stamp
    and after.headings.all_new_values(
      before.headings,
      it => it.version,
      it => it <= stamps.max_stamp,
    )
}

spec fn headings_move_with_layout(before: State, after: State) -> Bool {
  after.layout == before.layout
    or (before.revisions.row(after.layout.revision) is some(applied)
      and layouts.all_are_moved(applied.map, before, after))
}

// Revisions are numbered from 1 with no gaps, and one from the current layout comes after the one
// that made that layout. `layouts.apply` would panic on one that didn't.
spec fn State.is_well_numbered(self) -> Bool {
  count = @revisions.count_in(:all)
  @layout.revision <= count and every number: Int {
    if @revisions.row(number) is some(revision) {
      1 <= number <= count
        and revision.from_layout <= @layout.stamp
        and (revision.from_layout < @layout.stamp or number > @layout.revision)
    } else {
      number < 1 or number > count
    }
  }
}

pub proof fn new_state_is_well_numbered() { claim State {}.is_well_numbered() }

// That covers a new index, and data from before there were subheadings.
pub proof fn flat_state_is_soundly_nested(flat: State) {
  require every id: Text {
    if flat.headings.row(id) is some(heading) { heading.parent is none }
  }

  claim nesting.is_sound(flat)
}

// That covers a new index, and data from before deletions were listed.
pub proof fn empty_list_is_sound(state: State) {
  claim deletions.is_sound(State { ..state, deleted: State {}.deleted })
}
