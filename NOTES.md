# Notes

## Open questions
None.

## Rules that always hold
Who may see and do what:

| | Sees | Does |
|-|-|-|
| A visitor, or someone who has joined and has no role yet | Nothing of the plant's | Nothing |
| Shop worker | Issued lists, marks, the work to do and the shop's log, but never a draft | Records pieces as made, reworked, cut into several or scrapped, and undoes such a record |
| Drafter | All that, and drafts | Adds and renames jobs, changes parts, and asks for a check |
| Checker | The same as a drafter | Issues a list, or sends it back |
| Admin | Everything, and email addresses | All of the above, and gives out roles |

Only an admin may both draft and issue. A revision records who issued it.

Marks and revisions:
- Parts that are identical, or that match when one is turned end for end, share a mark. No others do.
- Every profile can be turned end for end. A hole has no face or gauge, so a left-hand angle isn't
  told from a right-hand one.
- A mark is the plant's, so B7 is one shape on every job. Pieces are a job's, and one job's spares
  aren't offered to another.
- Once issued, a mark never comes to mean a different shape, and is never removed.
- Saving a part again as it's shown never takes it off its issued mark.
- An issued revision never changes.
- A checker issues exactly the list that they were looking at. So a draft's version goes up whenever
  its parts are changed or issued, and a draft is never removed.

Finding a mark:
- A search finds every mark whose own label, profile and length have its words, and lists each once.
- A part is never listed under a mark that isn't its shape.

Pasting:
- A paste saves every one of its parts, or none.
- A paste whose length or holes heading names anything but mm saves nothing.

The work to do:
- Suggested rework never leaves an unwanted hole, or part of one. It gives exactly the wanted
  profile, length and holes, by cutting and drilling alone.
- A hole that's cut away has its center at least 20 mm beyond the cut.
- A bar gives up to 100 pieces, each lying either way round, and at least 5 mm apart for the saw.
  Each is exactly its mark: every old hole is one of that piece's own, or has its center at least
  20 mm beyond that piece's ends, even if a neighbor uses it.
- Every piece on hand is kept, reworked or scrapped, and every piece that's needed is kept, reworked
  or made new. None is counted twice.
- A piece that's still needed as it is stays as it is, and the plan cuts none that isn't needed.
- No other plan that gets one piece from each would scrap fewer, or make fewer new.
- No other plan that keeps the needed pieces, and gets at most one piece from each, calls for less
  new steel. That's the total length, in mm, of the pieces to make new.
- No piece is made new that could be cut from one of the job's spare bars, either beside the pieces
  that are planned there, or in place of some whose lengths add up to less. The bar's other pieces
  stay where they lie for that.
- A bar that gives one piece takes its fewest cuts and holes.
- The same list and counts always give the same plan, in the checker's preview too.
- Recording work as planned never changes the rest of the plan. After all or some of a planned
  rework, cutting, scrapping or making, the plan is the one before, less that work.

The shop's counts:
- A count is what the shop's log adds up to, and is never below zero.
- A log entry names who made it, and is never changed or removed. A mistake is undone by a further
  entry, and only once.
- A worker can record on the page any cutting that could have been done, and no other.
- A record or an undo moves all of its counts or none.
- Nothing is counted twice because a reply was lost, or because two people recorded it at once.

## Other rules that a user would notice
- Lengths and hole positions are whole millimeters, measured from the left end. A hole lies between
  the two ends, and no two are at the same position.
- A bar is up to 50,000 mm long with up to 100 holes. A part's quantity is up to 9,999, and a job has
  up to 1,000 parts.
- A profile's case doesn't matter, and a space or a hyphen matters only between two digits, where
  it's saved as one hyphen. So "ipe 200" and IPE-200 are IPE200, and "L2 1/2" is L2-1/2. There's no
  catalog, so UB203X133X25 and 203X133X25UB are different profiles.
- Older marks may have other hyphens. A profile that differs from an issued one only by those is
  saved in the issued spelling. Of several, it takes the one that was typed, hyphens and all, and
  otherwise the one with the lowest mark. A draft's part isn't respelled until it's saved again.
- A profile of nothing but hyphens is refused, unless just that one was issued. The paste dialog
  takes it only on a job that already lists it.
- A list of holes may end with a comma or a semicolon, but can't begin with one or have two together.
- No two jobs have the same name, and nor do two parts of one job.
- A shape gets the next mark (B1, B2 and so on) when it's first issued, and keeps it if it comes back
  later. Until then a draft calls it "New 1", "New 2" and so on.
- A mark is drawn the way round that has its holes nearer the left end.
- The Marks screen goes by each job's draft for a drafter, a checker or an admin, and by its latest
  issued list for the shop. A part that's still "New 1" has no row there, so it isn't found.
- A search there also finds a mark if one of its parts matches. Each word then has to be in that
  part's name, its job's name, or the mark's label, profile or length, apart from case and accents.
- A word also matches if it does with its hyphens and colons left out, so one that has nothing else
  matches everything. They're left out only of the word, so "j12" doesn't find J-12.
- The Parts column lists a mark's matching parts, with the newest job first and then in their list's
  order. It shows three, and says how many more there are. It can't be sorted by.
- A list can be issued only if it has changed. An emptied list can be, which cancels the job's parts.
- The shop doesn't see a job until its first revision is issued.
- The shop can record any work that could have been done on a mark that the job has ever been issued,
  even if the plan doesn't call for it. The plan then says what to do with any extra pieces.
- If a worker's screen has missed a revision, or any record or undo that moved the mark's pieces,
  their record is refused once, so that they can look before they send it again. That's so even if
  the count has come back to what they saw. For rework, it goes by the mark that's being reworked,
  and for a cutting, by the bar's.
- A cutting is one log entry, for any number of the bars on hand. Other records are of up to 9,999.
- A worker can leave pieces out of a cutting, so long as one remains. They're left out for every bar
  in that record, so bars that turned out differently are recorded separately.
- A cutting that isn't the plan's is recorded by "Cut into pieces" in any mark's Record dialog, or
  by "It gave other pieces" in a planned cutting's. Its pieces can be any other marks that the job
  has been issued. The list shows 100 at a time, and typing narrows it.
- For a bar with holes, the worker says where each piece began, and whether it was turned. On a bar
  with none, the pieces are logged as lying 5 mm apart from the left end.
- An impossible cutting is refused with its first fault.
- An entry can be undone by any shop worker, while all the pieces that it added are still on hand.
  A refusal names the first mark that has too few.
- A cut may take off as little as 1 mm.
- Offcuts aren't tracked.
- The plan first takes one piece from each spare bar that it can. It picks by the most bars saved,
  then the least new steel, and then the fewest cuts and holes in rework. One millimeter of new
  steel outweighs any number of cuts and holes. In a tie that remains, the shortest spare bars
  choose first, and take the longest pieces that they can. Equal lengths go by the shapes, and never
  by their marks or their order on the list.
- Pieces that would still be made new are then cut from the rest of those bars, longest first. On a
  bar with no holes, they lie 5 mm apart from the left end.
- Bars of one mark that give the same pieces are cut alike, and shown once with their number. Such a
  bar lies as its mark is drawn. Where a piece begins and ends is measured from the uncut bar's left
  end, and where to drill it from that piece's left end as it lies.
- In the totals, "Rework", "shorten" and "drill" count bars, and the pieces that they give are
  counted too. In the download, "To rework" counts bars, and "From rework" counts pieces.
- A drafter can ask for a check, and a further change takes that back. A checker can issue a list
  without being asked, and is warned. Sending one back takes a reason.
- Pasted rows replace the parts that have their names and add the rest. They never remove a part.
- A paste's first row is a heading if its cells begin with Part, Profile, Length, Holes and Quantity.
  Apart from case, spaces, and round or square brackets, the third must then be "Length" or
  "Length mm", and the fourth "Holes" or "Holes mm". A refusal quotes the first that isn't.
- In a pasted cell that doesn't begin with a quotation mark, one is an ordinary character, even if
  only a space comes before it. A cell that begins with one has to be quoted as in CSV.
