// The routes that retire a strip.
import json { Json }
import server/db { Tx }
import server/http { Staff }
import server/verbs { Verbs }
import ./access
import ./removal
import ./stored_racks
import ./wiring { Move }

pub fn add_routes(edit router: http.Router<Text>) {
  router.change("POST /strips/:id/removal", remove)
}

data Removal is Json { moves: List<Move> }

// The moves are judged against the rack as it is now, whoever chose them and however long ago.
fn remove(staff: Staff<Text>, edit tx: Tx, id: Int, sent: Removal) -> Removal {
  // Only a move that the rules accepted, as part of this strip's removal, is saved.
  claim before stored_racks.save_move(move: saved) {
    any removal.remove_strip(_, removed, moves) returned _ { removed == id and moves.has(saved) }
  }

  rack = stored_racks.load_around_strip(staff, edit tx, id)
  _ = removal.remove_strip(rack, id, sent.moves) catch e { fail e.as_error() }

  for move in sent.moves { stored_racks.save_move(staff, edit tx, move) }
  tx.must_change("delete from {access.strips(staff)} where id = {id}")
  sent
}
