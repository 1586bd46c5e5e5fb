// The plant's register of every mark that has been issued, for looking up a piece by its label or
// by its part's name.
import text_search
import extra/data_table { Query, ServerPage }
import server/backend { User }
import ../share/mark { Design, Mark, MarkedPart }
import ../share/shape { Shape }
import ./access
import ./marking
import ./state { State }

const max_listed = 3

pub data ListedPart { job: Text, name: Text }

// The first few of a mark's parts that match a search, and how many more do.
pub data Matches { listed: List<ListedPart> = [], more: Int = 0 }

pub data FoundMark { design: Design, parts: Matches }

export query list(user: User, db: State, query: Query) -> ServerPage<FoundMark> {
  words = query.search_words()
  matches = matches_by_mark(db, user, words)
  var found = access.designs(db, user)
  found.retain(design => matches.has(design.mark) or has_words(design, words))
  order = query.order("mark")
  match order.field {
    "profile" => found.sort_by(it => (it.shape.profile[..], it.shape.length))
    "length" => found.sort_by(it => it.shape.length)
    else => {}
  }

  if order.is_descending { found.reverse() }
  page = query.page_of(found)
  rows =
    page.rows.map(design => FoundMark { design, parts: matches.get(design.mark) else Matches {} })
  ServerPage { rows, total: page.total, query: page.query }
}

// Lists the newest job's parts first.
fn matches_by_mark(db: State, user: User, words: [Text]) -> Map<Mark, Matches> {
  var matches = Map<Mark, Matches>()
  for (job_id, job) in access.jobs(db, user).reversed() {
    other_words = words.filter(word => not text_search.contains(job.name, word))
    for marked in current_parts(db, user, job_id) {
      if not part_has_words(marked, other_words) { continue }
      edit parts = matches.get_or_insert(marked.mark, Matches {})
      if parts.listed.size < max_listed {
        parts.listed.push(ListedPart { job: job.name, name: marked.part.name })
      } else {
        parts.more += 1
      }
    }
  }

  matches
}

// The shop never sees a draft, so its list is the one that was last issued.
fn current_parts(db: State, user: User, job_id: Str) -> List<MarkedPart> {
  if not access.may(user, :see_drafts) { return db.issued_parts(job_id) }
  marking.preview(db, access.draft(db, user, job_id, :see_drafts).parts)
}

fn part_has_words(marked: MarkedPart, words: [Text]) -> Bool {
  text = searched_text(marked.mark, marked.part.shape)
  words.all(
    word => text_search.contains(marked.part.name, word) or text_search.contains(text, word)
  )
}

fn has_words(design: Design, words: [Text]) -> Bool {
  text = searched_text(design.mark, design.shape)
  words.all(word => text_search.contains(text, word))
}

fn searched_text(mark: Mark, shape: Shape) -> Text {
  "{mark.label()} {shape.profile} {shape.length}"
}

// `parts` and `needed` are from the job's latest revision.
pub data Usage { key job_id: Text, job: Text, parts: List<Text>, needed: Int, on_hand: Int }

pub data MarkDetail { design: Design, issued_at: Moment, usages: List<Usage> }

export query one(user: User, db: State, number: Int) -> MarkDetail {
  mark = Mark(number)
  issued = access.issued_mark(db, user, mark)
  var usages = List<Usage>()
  for (job_id, job) in access.jobs(db, user) {
    stock = db.stock.get((job_id, mark)) else continue
    parts = db.issued_parts(job_id).filter(it => it.mark == mark)
    usages.push(Usage {
      job_id,
      job: job.name,
      parts: parts.map(it => Text(it.part.name)),
      needed: parts.sum(it => it.part.quantity),
      on_hand: stock.on_hand(),
    })
  }

  MarkDetail { design: Design { mark, shape: issued.shape }, issued_at: issued.issued_at, usages }
}
