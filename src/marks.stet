// The plant's register of every mark that has been issued, for looking up a piece by its label or
// by its part's name.
import text_search
import extra/data_table { Query, ServerPage }
import server/backend { User }
import ../share/mark { Design, Mark, MarkedPart }
import ../share/shape { Shape }
import ./access
import ./marking
import ./state { State }

export query list(user: User, db: State, query: Query) -> ServerPage<Design> {
  words = query.search_words()
  named = marks_of_matching_parts(db, user, words)
  var found = access.designs(db, user).filter(it => named.has(it.mark) or has_words(it, words))
  order = query.order("mark")
  match order.field {
    "profile" => found.sort_by(it => (it.shape.profile[..], it.shape.length))
    "length" => found.sort_by(it => it.shape.length)
    else => {}
  }

  if order.is_descending { found.reverse() }
  query.page_of(found)
}

fn marks_of_matching_parts(db: State, user: User, words: [Text]) -> Set<Mark> {
  var marks = Set<Mark>()
  for (job_id, job) in access.jobs(db, user) {
    other_words = words.filter(word => not text_search.contains(job.name, word))
    for marked in current_parts(db, user, job_id) {
      if part_has_words(marked, other_words) { marks.add(marked.mark) }
    }
  }

  marks
}

// The shop never sees a draft, so its list is the one that was last issued.
fn current_parts(db: State, user: User, job_id: Str) -> List<MarkedPart> {
  if not access.may(user, :see_drafts) { return db.issued_parts(job_id) }
  marking.preview(db, access.draft(db, user, job_id, :see_drafts).parts)
}

fn part_has_words(marked: MarkedPart, words: [Text]) -> Bool {
  text = searched_text(marked.mark, marked.part.shape)
  words.all(
    word => text_search.contains(marked.part.name, word) or text_search.contains(text, word)
  )
}

fn has_words(design: Design, words: [Text]) -> Bool {
  text = searched_text(design.mark, design.shape)
  words.all(word => text_search.contains(text, word))
}

fn searched_text(mark: Mark, shape: Shape) -> Text {
  "{mark.label()} {shape.profile} {shape.length}"
}

// `parts` and `needed` are from the job's latest revision.
pub data Usage { key job_id: Text, job: Text, parts: List<Text>, needed: Int, on_hand: Int }

pub data MarkDetail { design: Design, issued_at: Moment, usages: List<Usage> }

export query one(user: User, db: State, number: Int) -> MarkDetail {
  mark = Mark(number)
  issued = access.issued_mark(db, user, mark)
  var usages = List<Usage>()
  for (job_id, job) in access.jobs(db, user) {
    stock = db.stock.get((job_id, mark)) else continue
    parts = db.issued_parts(job_id).filter(it => it.mark == mark)
    usages.push(Usage {
      job_id,
      job: job.name,
      parts: parts.map(it => Text(it.part.name)),
      needed: parts.sum(it => it.part.quantity),
      on_hand: stock.on_hand(),
    })
  }

  MarkDetail { design: Design { mark, shape: issued.shape }, issued_at: issued.issued_at, usages }
}
