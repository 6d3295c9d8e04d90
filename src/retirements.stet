// The routes that retire a strip.
import error
import json { Json }
import server/db { Tx }
import server/http { Staff }
import server/verbs { Verbs }
import ./access
import ./proposal { Proposal }
import ./removal
import ./stored_racks
import ./wiring { Move }

pub fn add_routes(edit router: http.Router<Text>) {
  // The search gives up after about a second.
  router.with(
    http.Options { slow: :finish },
    group => group.read("GET /strips/:id/proposal", propose),
  )
  router.change("POST /strips/:id/removal", remove)
}

// To replace a strip, add the new one and name it in `onto`. By default any in the rack will do.
data Choices is http.Query { onto: List<Int> = [] }

// The search may take a moment, so it runs after the snapshot has ended, and lets others go on.
fn propose(staff: Staff<Text>, request: http.Request, id: Int, choices: Choices) -> Proposal {
  rack = db.snapshot(tx => {
    rack_id = stored_racks.rack_of_strip(staff, edit tx, id)
    stored_racks.load(staff, edit tx, rack_id)
  })

  others = rack.strips.keys().filter(other => other != id)
  if not choices.onto.all(chosen => others.has(chosen)) {
    fail error.with_field(error.bad_request("Name only other strips of the same rack."), "onto")
  }

  onto = others.filter(other => choices.onto.is_empty() or choices.onto.has(other))
  request.compute(() => proposal.propose(rack, id, onto))
}

data Removal is Json { moves: List<Move> }

// The moves are judged against the rack as it is now, whoever chose them and however long ago.
fn remove(staff: Staff<Text>, edit tx: Tx, id: Int, sent: Removal) -> Removal {
  // Only a move that the rules accepted, as part of this strip's removal, is saved.
  claim before stored_racks.save_move(move: saved) {
    any removal.remove_strip(_, removed, moves) returned _ { removed == id and moves.has(saved) }
  }

  rack_id = stored_racks.rack_of_strip(staff, edit tx, id)
  rack = stored_racks.load_for_change(staff, edit tx, rack_id)
  _ = removal.remove_strip(rack, id, sent.moves) catch e { fail e.as_error() }

  for move in sent.moves { stored_racks.save_move(staff, edit tx, move) }
  tx.must_change("delete from {access.strips(staff)} where id = {id}")
  sent
}
