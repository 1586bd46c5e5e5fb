// The plant's register of every mark that has been issued, for looking up a piece by its label or
// by its part's name.
import text_search
import extra/data_table { Query, ServerPage, Sort }
import server/backend { User }
import ../share/mark { Design, Mark, MarkedPart, searched_text }
import ../share/part { Part }
import ../share/shape { Shape }
import ./access
import ./marking
import ./roles
import ./state { State }

const max_listed = 3

pub data ListedPart { job: Text, name: Text }

// The first few of a mark's parts that match a search, and how many more do.
pub data Matches { listed: List<ListedPart> = [], more: Int = 0 }

pub data FoundMark { design: Design, parts: Matches }

export query list(user: User, db: State, query: Query) -> ServerPage<FoundMark> {
  claim if succeeds { result.rows.all_distinct(row => row.design.mark) }
  claim if succeeds and db.has_valid_marks() {
    every row in result.rows {
      db.marks.row(row.design.mark)?.shape == row.design.shape
        and every part in row.parts.listed { has_shape_of(row.design.mark, part, db, user) }
    }
  }

  // `find` claims this of all the pages together.
  claim if succeeds and result.rows.size == result.total {
    has_marks_with_words(result.rows.map(row => row.design), db, query.search_words())
  }

  words = query.search_words()
  matches = matches_by_mark(access.visible_state(db, user), user, words)
  page = query.page_of(find(db, user, words, matches, query.order("mark")))
  rows =
    page.rows.map(design => FoundMark { design, parts: matches.get(design.mark) else Matches {} })
  ServerPage { rows, total: page.total, query: page.query }
}

fn find(
  db: State,
  user: User,
  words: [Text],
  matches: Map<Mark, Matches>,
  order: Sort,
) -> List<Design> {
  claim if succeeds { result.all_distinct(design => design.mark) }
  claim if succeeds {
    every it in result { db.marks.row(it.mark)?.shape == it.shape }
  }

  claim if succeeds { has_marks_with_words(result, db, words) }

  var found = access.designs(db, user)
  found.retain(design => matches.has(design.mark) or has_words(design, words))
  match order.field {
    "profile" => found.sort_by(it => (it.shape.profile[..], it.shape.length))
    "length" => found.sort_by(it => it.shape.length)
    else => {}
  }

  if order.is_descending { found.reverse() }
  found
}

// Lists the newest job's parts first.
fn matches_by_mark(db: State, user: User, words: [Text]) -> Map<Mark, Matches> {
  claim if succeeds and db.has_valid_marks() { lists_own_parts(result, db, user) }

  var matches = Map<Mark, Matches>()
  for (job_id, job) in access.jobs(db, user).reversed() {
    invariant if db.has_valid_marks() { lists_own_parts(matches, db, user) }

    other_words = words.filter(word => not has_word(job.name, word))
    for marked in current_parts(db, user, job_id) {
      invariant if db.has_valid_marks() { lists_own_parts(matches, db, user) }

      if not part_has_words(marked, other_words) { continue }
      edit parts = matches.get_or_insert(marked.mark, Matches {})
      if parts.listed.size < max_listed {
        parts.listed.push(ListedPart { job: job.name, name: marked.part.name })
      } else {
        parts.more += 1
      }
    }
  }

  matches
}

// The shop never sees a draft, so its list is the one that was last issued.
fn current_parts(db: State, user: User, job_id: Str) -> List<MarkedPart> {
  claim if succeeds { result.map(it => it.part) == parts_for(user, db, job_id) }
  claim if succeeds and db.has_valid_marks() {
    every it in result {
      if it.mark.is_issued() { db.stands_for(it.mark, it.part.shape) }
    }
  }

  if not access.may(user, :see_drafts) { return db.issued_parts(job_id) }
  marking.preview(db, access.draft(db, user, job_id, :see_drafts).parts)
}

fn part_has_words(marked: MarkedPart, words: [Text]) -> Bool {
  text = searched_text(marked.mark, marked.part.shape)
  words.all(word => has_word(marked.part.name, word) or has_word(text, word))
}

fn has_words(design: Design, words: [Text]) -> Bool {
  claim result == own_text_has(words, design.mark, design.shape)

  text = searched_text(design.mark, design.shape)
  words.all(word => has_word(text, word))
}

// A profile is saved without most of its hyphens, and the Parts column puts a colon after a job.
fn has_word(text: Str, word: Str) -> Bool {
  if text_search.contains(text, word) { return true }
  bare = word.replace("-", "").replace(":", "")
  bare != word and text_search.contains(text, bare)
}

// `parts` and `needed` are from the job's latest revision.
pub data Usage { key job_id: Text, job: Text, parts: List<Text>, needed: Int, on_hand: Int }

pub data MarkDetail { design: Design, issued_at: Moment, usages: List<Usage> }

export query one(user: User, db: State, number: Int) -> MarkDetail {
  mark = Mark(number)
  issued = access.issued_mark(db, user, mark)
  var usages = List<Usage>()
  for (job_id, job) in access.jobs(db, user) {
    stock = db.stock.get((job_id, mark)) else continue
    parts = db.issued_parts(job_id).filter(it => it.mark == mark)
    usages.push(Usage {
      job_id,
      job: job.name,
      parts: parts.map(it => Text(it.part.name)),
      needed: parts.sum(it => it.part.quantity),
      on_hand: stock.on_hand(),
    })
  }

  MarkDetail { design: Design { mark, shape: issued.shape }, issued_at: issued.issued_at, usages }
}

// ## What the claims mean

// Whether every mark whose own label, profile and length have the words is among these.
spec fn has_marks_with_words(found: [Design], db: State, words: [Text]) -> Bool {
  every mark: Mark {
    if db.marks.row(mark) is some(issued) {
      if own_text_has(words, mark, issued.shape) {
        any it in found { it.mark == mark }
      }
    }
  }
}

spec fn own_text_has(words: [Text], mark: Mark, shape: Shape) -> Bool {
  text: Text = "{mark.label()} {shape.profile} {shape.length}"
  every word in words {
    text_search.contains(text, word)
      or text_search.contains(text, word.replace("-", "").replace(":", ""))
  }
}

spec fn lists_own_parts(matches: Map<Mark, Matches>, db: State, user: User) -> Bool {
  every mark, parts in matches {
    if mark.is_issued() {
      every part in parts.listed { has_shape_of(mark, part, db, user) }
    }
  }
}

// Whether the job of this name has a part of this name, whose shape is the mark's. That's in its
// draft for the drawing office, and in its issued list for anyone else.
spec fn has_shape_of(mark: Mark, listed: ListedPart, db: State, user: User) -> Bool {
  any job_id: Text {
    db.jobs.row(job_id)?.name == listed.job and any part in parts_for(user, db, job_id) {
      part.name == listed.name and db.stands_for(mark, part.shape)
    }
  }
}

spec fn parts_for(user: User, db: State, job_id: Str) -> [Part] {
  if roles.with_rank(user.role) is :drafter | :checker | :admin {
    db.draft(job_id)?.parts else []
  } else {
    db.issued_parts(job_id).map(it => it.part)
  }
}
