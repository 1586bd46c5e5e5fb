// Sets a parts list against the pieces that its job has on hand.
import ../share/mark { Design, Mark, MarkedPart }
import ./planner { Tally }
import ./state { State }

// Gives a tally for each mark that's on this list, or that the job has ever been issued.
pub fn for_list(db: State, job_id: Str, parts: [MarkedPart]) -> List<Tally> {
  var tallies = Map<Mark, Tally>()
  for row in db.stock.all().under(job_id) {
    mark = row.key().1
    design = Design { mark, shape: db.shape_of(mark) }
    tallies[mark] = Tally { design, needed: 0, on_hand: row.value().on_hand() }
  }

  for marked in parts {
    blank = Tally { design: marked.design(), needed: 0, on_hand: 0 }
    tallies.get_or_insert(marked.mark, blank).needed += marked.part.quantity
  }

  tallies.values()
}
