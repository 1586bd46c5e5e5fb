// The plant's register of every mark that has been issued, for looking up a piece by its label.
import text_search
import extra/data_table { Query, ServerPage }
import server/backend { User }
import ../share/mark { Design, Mark }
import ./access
import ./state { State }

export query list(user: User, db: State, query: Query) -> ServerPage<Design> {
  words = query.search_words()
  var found = access.designs(db, user).filter(design => has_words(design, words))
  order = query.order("mark")
  match order.field {
    "profile" => found.sort_by(it => (it.shape.profile[..], it.shape.length))
    "length" => found.sort_by(it => it.shape.length)
    else => {}
  }

  if order.is_descending { found.reverse() }
  query.page_of(found)
}

fn has_words(design: Design, words: [Text]) -> Bool {
  text: Text = "{design.mark.label()} {design.shape.profile} {design.shape.length}"
  words.all(word => text_search.contains(text, word))
}

// `parts` and `needed` are from the job's latest revision.
pub data Usage { key job_id: Text, job: Text, parts: List<Text>, needed: Int, on_hand: Int }

pub data MarkDetail { design: Design, issued_at: Moment, usages: List<Usage> }

export query one(user: User, db: State, number: Int) -> MarkDetail {
  mark = Mark(number)
  issued = access.issued_mark(db, user, mark)
  var usages = List<Usage>()
  for (job_id, job) in access.jobs(db, user) {
    stock = db.stock.get((job_id, mark)) else continue
    parts = db.issued_parts(job_id).filter(it => it.mark == mark)
    usages.push(Usage {
      job_id,
      job: job.name,
      parts: parts.map(it => Text(it.part.name)),
      needed: parts.sum(it => it.part.quantity),
      on_hand: stock.on_hand(),
    })
  }

  MarkDetail { design: Design { mark, shape: issued.shape }, issued_at: issued.issued_at, usages }
}
