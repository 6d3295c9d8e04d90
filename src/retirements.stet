// The routes that retire a strip.
import error
import json { Json }
import server/db { Tx }
import server/http { Staff }
import server/verbs { Verbs }
import ./access { User, Writer }
import ./proposal { Proposal }
import ./removal
import ./stored_orders
import ./stored_racks
import ./wiring { Move, Rack }

pub fn add_routes(edit router: http.Router<User>) {
  // The search gives up after about a second.
  router.with(
    http.Options { slow: :finish },
    group => group.read("GET /strips/:id/proposal", propose),
  )
  router.change("POST /strips/:id/removal", remove)
}

// To replace a strip, add the new one and name it in `onto`. By default any in the rack will do.
data Choices is http.Query { onto: List<Int> = [] }

fn Choices.strips_beside(self, rack: Rack, strip_id: Int) -> List<Int> {
  rack.strips.keys().filter(id => id != strip_id and (@onto.is_empty() or @onto.has(id)))
}

// The search may take a moment, so it runs after the snapshot has ended, and lets others go on.
fn propose(staff: Staff<User>, request: http.Request, id: Int, choices: Choices) -> Proposal {
  // The search is given just the strips that were named, or else all the others.
  claim before proposal.propose(rack, strip_id, onto) {
    strip_id == id and every other: Int {
      onto.has(other)
        == if choices.onto.is_empty() {
          other != id and rack.strips.has(other)
        } else {
          choices.onto.has(other)
        }
    }
  }

  // It's given this strip's rack as it was loaded, and its answer is the reply.
  claim before proposal.propose(rack, _, _) {
    any stored_racks.rack_of_strip(strip_id: asked) returned found {
      asked == id and any stored_racks.load(rack_id: rack_id) returned loaded {
        rack_id == found and identical(loaded, rack) and stored_orders.was_free(rack_id)
      }
    }
  }

  claim if succeeds {
    any proposal.propose(_, _, _) returned found { found == result }
  }

  rack = db.snapshot(tx => {
    rack_id = stored_racks.rack_of_strip(staff, edit tx, id)
    stored_orders.check_none_open(staff, edit tx, rack_id)
    stored_racks.load(staff, edit tx, rack_id)
  })

  if not choices.onto.all(chosen => chosen != id and rack.strips.has(chosen)) {
    fail error.with_field(error.bad_request("Name only other strips of the same rack."), "onto")
  }

  request.compute(() => proposal.propose(rack, id, choices.strips_beside(rack, id)))
}

// Fails unless strip `id` could be removed by these moves. They're judged against the rack as it is
// now, whoever chose them and however long ago. A new work order is judged by this too.
pub fn judge_removal(writer: Writer, edit tx: Tx, id: Int, moves: [Move]) {
  // They're judged on this strip's rack as it's loaded for the change, which has no open order.
  claim before removal.remove_strip(judged, strip_id, judged_moves) {
    strip_id == id
      and judged_moves == moves
      and any stored_racks.rack_of_strip(strip_id: asked) returned rack_id {
        asked == id and stored_racks.was_loaded(rack_id, judged) and stored_orders.was_free(rack_id)
      }
  }

  claim if succeeds { removal.remove_strip returned _ }

  // Only an open order can stop a removal that keeps the rules.
  claim if fails {
    stored_racks.rack_of_strip failed _
      or stored_racks.load_for_change failed _
      or stored_orders.check_none_open failed _
      or removal.remove_strip failed _
  }

  rack_id = stored_racks.rack_of_strip(writer.staff, edit tx, id)
  rack = stored_racks.load_for_change(writer, edit tx, rack_id)
  stored_orders.check_none_open(writer.staff, edit tx, rack_id)
  _ = removal.remove_strip(rack, id, moves) catch e { fail e.as_error() }
}

data Removal is Json { moves: List<Move> }

fn remove(writer: Writer, edit tx: Tx, id: Int, sent: Removal) -> Removal {
  claim before judge_removal(id: judged_id, moves: moves) {
    judged_id == id and moves == sent.moves
  }

  // Once it's accepted, its moves are saved in order, and after the last the strip is deleted.
  claim before stored_racks.save_move(move: saved) {
    judge_removal returned _ and sent.moves.get(stored_racks.save_move.calls.size) == saved
  }

  claim before stored_racks.delete_strip(strip_id: deleted) {
    deleted == id
      and judge_removal returned _
      and stored_racks.save_move.calls.size == sent.moves.size
  }

  claim if succeeds { stored_racks.delete_strip returned _ and result == sent }

  // The route has no refusal of its own.
  claim if fails { judge_removal failed _ }

  judge_removal(writer, edit tx, id, sent.moves)
  for move in sent.moves { stored_racks.save_move(writer, edit tx, move) }
  stored_racks.delete_strip(writer, edit tx, id)
  sent
}
