// Sets a parts list against the pieces that its job has on hand.
import ../share/mark { Design, Mark, MarkedPart }
import ../share/plan { Plan }
import ./planner { Tally }
import ./state { State }

// What the shop has to do, to get from its pieces to this list.
pub fn plan_for(db: State, job_id: Str, parts: [MarkedPart]) -> Plan {
  claim is_plan_for(result, db, job_id, parts)

  planner.plan(for_list(db, job_id, parts))
}

// Gives a tally for each mark that's on this list, or that the job has ever been issued.
pub fn for_list(db: State, job_id: Str, parts: [MarkedPart]) -> List<Tally> {
  claim every tally in result { adds_up(tally, db, job_id, parts) }

  // No mark is left out, or counted twice.
  claim every mark: Mark {
    (any tally in result { tally.design.mark == mark }) == is_on_job(mark, db, job_id, parts)
  }

  claim result.all_distinct(tally => tally.design.mark)

  var tallies = Map<Mark, Tally>()
  for row in db.stock.all().under(job_id) {
    invariant every mark, tally in tallies {
      tally.design.mark == mark and adds_up(tally, db, job_id, [])
    }

    invariant every mark: Mark {
      tallies.has(mark)
        == (db.stock.row((job_id, mark)) is not none and not _rest.rows_left().has((job_id, mark)))
    }

    mark = row.key().1
    design = Design { mark, shape: db.shape_of(mark) }
    tallies[mark] = Tally { design, needed: 0, on_hand: row.value().on_hand() }
  }

  for done, marked in parts {
    invariant every mark, tally in tallies {
      tally.design.mark == mark and adds_up(tally, db, job_id, parts[..done])
    }

    invariant every mark: Mark {
      tallies.has(mark) == is_on_job(mark, db, job_id, parts[..done])
    }

    blank = Tally { design: marked.design(), needed: 0, on_hand: 0 }
    tallies.get_or_insert(marked.mark, blank).needed += marked.part.quantity
  }

  tallies.values()
}

// ## What the claims mean

// Whether a plan has one line for each of the job's marks, which keeps all the pieces that it can.
pub spec fn is_plan_for(plan: Plan, db: State, job_id: Str, parts: [MarkedPart]) -> Bool {
  plan.lines.all_distinct(line => line.design.mark)
    and (every mark: Mark {
      (any line in plan.lines { line.design.mark == mark }) == is_on_job(mark, db, job_id, parts)
    })
    and (every line in plan.lines {
      adds_up(
        Tally { design: line.design, needed: line.needed, on_hand: line.on_hand },
        db,
        job_id,
        parts,
      ) and line.keep == min(line.needed, line.on_hand)
    })
    and planner.has_sound_batches(plan)
    and planner.has_sound_cuttings(plan)
    and planner.lines_add_up_rework(plan)
}

spec fn is_on_job(mark: Mark, db: State, job_id: Str, parts: [MarkedPart]) -> Bool {
  db.stock.row((job_id, mark)) is not none or any it in parts { it.mark == mark }
}

spec fn adds_up(tally: Tally, db: State, job_id: Str, parts: [MarkedPart]) -> Bool {
  Design { mark, shape } = tally.design
  tally.needed == parts.sum(it => if it.mark == mark { Int(it.part.quantity) } else { 0 })
    and tally.on_hand == db.on_hand(job_id, mark)
    and (db.stands_for(mark, shape)
      or any it in parts { it.mark == mark and shape.matches(it.part.shape) })
}
