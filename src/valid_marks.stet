// What's true of the plant's marks at the start, and after every change.
part of state

// Whether this mark has been issued for this shape, either way round.
pub spec fn State.stands_for(self, mark: Mark, shape: Shape) -> Bool {
  @marks.row(mark) is some(issued) and issued.shape.matches(shape)
}

pub spec fn State.has_valid_marks(self) -> Bool {
  @has_one_mark_per_shape()
    and (every mark: Mark { @marks.row(mark) is none or mark.is_issued() })
    and (every key: (Text, Int) {
      if @revisions.row(key) is some(revision) {
        every it in revision.parts { @stands_for(it.mark, it.part.shape) }
      }
    })
}

pub spec fn State.has_one_mark_per_shape(self) -> Bool {
  every a: Mark {
    every b: Mark {
      if @marks.row(a) is some(first) and @marks.row(b) is some(second) {
        a == b or not first.shape.matches(second.shape)
      }
    }
  }
}

pub proof fn a_new_plant_has_valid_marks() { claim State {}.has_valid_marks() }

// The two parts may be from any revisions of any jobs.
pub proof fn issued_parts_share_a_mark_just_if_they_match(
  db: State,
  a: (Text, Int),
  b: (Text, Int),
) {
  require db.has_valid_marks()

  claim if db.revisions.row(a) is some(first) and db.revisions.row(b) is some(second) {
    only_matching_parts_share_a_mark(first.parts + second.parts)
  }
}
