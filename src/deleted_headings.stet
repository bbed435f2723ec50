// The routes that list the deleted headings and bring one back.
import json { Json }
import server/http { Request, Response, SignedIn }
import server/verbs { Verbs }
import ./catch_up { Loss }
import ./edits { WouldLosePages }
import ./headings { HeadingView }
import ./paths { TermPath }
import ./quotas
import ./state { database }

pub fn add_routes(edit router: http.Router<Text>) {
  router.read("GET /deleted", list_deleted)

  // A heading may have missed many moves, and each can be as much work as one of the whole index.
  router.with(quotas.whole_index, group => group.write("POST /deleted/:id/undo", undo))
}

data DeletionView is Json { id: Text, version: Int, path: TermPath, deleted_by: Text }
data DeletionList is Json { headings: List<DeletionView> }

fn list_deleted(_: SignedIn<Text>, request: Request) -> DeletionList {
  database.read(request, state => DeletionList {
    headings: state.deleted.all_by(it => it.number).reversed().map(row => {
      row.read(it => DeletionView {
        id: row.key(),
        version: it.heading.version,
        path: it.path,
        deleted_by: it.deleted_by,
      })
    }),
  })
}

// A query's Bool would take other words too.
type TrueOrFalse = Text where it == "true" or it == "false", "must be true or false"

data Undoing is http.Query { version: Int, drop_lost: TrueOrFalse = "false" }

data HeadingAndLost is Json { heading: HeadingView, lost: List<Loss> }

fn undo(caller: SignedIn<Text>, request: Request, id: Str, asked: Undoing) -> Response {
  claim before edits.undo(_, undone_id, version, may_drop) {
    undone_id == id and version == asked.version and may_drop == (asked.drop_lost == "true")
  }

  drop_lost = asked.drop_lost == "true"
  database.write(request, caller, (state, _) => {
    undone = edits.undo(edit state, id, asked.version, drop_lost) catch WouldLosePages(refused) {
      return refusal_for(refused)
    }

    back = headings.view(state, id, undone.heading)
    if drop_lost {
      return http.json_of(200, HeadingAndLost { heading: back, lost: take undone.lost })
    }

    http.json_of(200, back)
  })
}

data Refusal is Json { error: Text = "unmapped_pages", message: Text, lost: List<Loss> }

fn refusal_for(take refused: WouldLosePages) -> Response {
  // The message names the first lost page. Neither list can be empty, as their types say.
  (number, page) = (refused.lost[0].revision, refused.lost[0].pages[0].first)
  message = "revision {number} was applied since the deletion, and has no row for its page {page}"
  http.json(409, json.encode(Refusal { message, lost: take refused.lost }))
}
