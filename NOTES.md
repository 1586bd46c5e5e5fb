# Notes

## Open questions
None.

## Rules that always hold
Who may see and do what:

| | Sees | Does |
|-|-|-|
| A visitor, or someone who has joined and has no role yet | Nothing of the plant's | Nothing |
| Shop worker | Issued lists, marks, the work to do and the shop's log, but never a draft, or a job that hasn't been issued | Records pieces as made, reworked, cut into several or scrapped, and undoes such a record |
| Drafter | All that, and drafts and new jobs | Adds and renames jobs, changes parts, and asks for a check |
| Checker | The same as a drafter | Issues a list, or sends it back |
| Admin | Everything, and email addresses | All of the above, and gives out roles |

Only an admin may both draft and issue.

Marks and revisions:
- Parts that are identical, or that match when one is turned end for end, share a mark, whatever
  their profile. No others do.
- A mark is the plant's, so B7 is one shape on every job. Once issued, it never comes to mean a
  different shape, and is never removed. Saving a part again as it's shown never takes it off its
  issued mark.
- An issued revision names who issued it, and never changes.
- A checker issues exactly the list that they were looking at. So a draft's version goes up whenever
  its parts are changed or issued, and a draft is never removed.
- A search finds every mark whose own label, profile and length have its words, and lists each once.
  It never lists a part under a mark that isn't its shape.

Pasting:
- A paste saves every one of its parts, or none.
- A paste whose heading names anything but mm saves nothing. Its first row is a heading if the cells
  begin with Part, Profile, Length, Holes and Quantity. Apart from case, spaces, and round or square
  brackets, the third must then be "Length" or "Length mm", and the fourth "Holes" or "Holes mm". A
  refusal quotes the first that isn't.

The work to do:
- Suggested rework gives exactly the wanted profile, length and holes, by cutting and drilling alone,
  and never leaves an unwanted hole, or part of one. So for each piece, every old hole is one of its
  own, or has its center at least 20 mm beyond its ends, even if a neighboring piece uses it.
- A bar gives up to 100 pieces, each lying either way round, and at least 5 mm apart for the saw. A
  bar that gives one piece takes its fewest cuts and holes.
- Every piece on hand is kept, reworked or scrapped, and every piece that's needed is kept, reworked
  or made new. None is counted twice, and one job's spares aren't offered to another.
- A piece that's still needed as it is stays as it is, and the plan cuts none that isn't needed.
- No other plan that gets at most one piece from each bar would scrap fewer, or make fewer new. No
  such plan that keeps the needed pieces calls for less new steel, which is the total length, in mm,
  of the pieces to make new.
- No piece is made new that could be cut from one of the job's spare bars, either beside the pieces
  that are planned there, or in place of some whose lengths add up to less. The bar's other pieces
  stay where they lie for that.
- The same list and counts always give the same plan, in the checker's preview too.
- Recording work as planned never changes the rest of the plan. After all or some of a planned
  rework, cutting, scrapping or making, the plan is the one before, less that work.

The shop's counts:
- A count is what the shop's log adds up to, and is never below zero.
- A log entry names who made it, and is never changed or removed. A mistake is undone by a further
  entry, and only once.
- A worker can record on the page any work that could have been done with the marks that the job has
  ever been issued, and no other. That includes any cutting, whether or not the plan has it.
- A record or an undo moves all of its counts or none.
- Nothing is counted twice because a reply was lost, or because two people recorded it at once.

## Other rules that a user would notice
Parts:
- Lengths and hole positions are whole millimeters. A hole lies between the two ends, and no two are
  at the same position. A list of holes may end with a comma or a semicolon, but can't begin with one
  or have two together.
- A bar is up to 50,000 mm long with up to 100 holes. A part's quantity is up to 9,999, and a job has
  up to 1,000 parts.
- No two jobs have the same name, and nor do two parts of one job.
- A profile's case doesn't matter, and a space or a hyphen matters only between two digits, where
  it's saved as one hyphen. So "ipe 200" and IPE-200 are IPE200, and "L2 1/2" is L2-1/2. But a
  profile that differs from an issued one only by other hyphens is saved in the issued spelling. Of
  several, it takes the one that was typed, hyphens and all, and otherwise the one with the lowest
  mark. One of nothing but hyphens is refused unless just that one was issued, and the paste dialog
  takes it only on a job that already lists it.
- There's no catalog, so UB203X133X25 and 203X133X25UB are different profiles.
- Pasted rows replace the parts that have their names and add the rest. They never remove a part.
- In a pasted cell that doesn't begin with a quotation mark, one is an ordinary character, even if
  only a space comes before it. A cell that begins with one has to be quoted as in CSV.

Checking and issuing:
- A drafter can ask for a check, and a further change takes that back. A checker can issue a list
  without being asked, and is warned. Sending one back takes a reason.
- A list can be issued only if it has changed. An emptied list can be, which cancels the job's parts.

Marks:
- A shape gets the next mark (B1, B2 and so on) when it's first issued, and keeps it if it comes back
  later. Until then a draft calls it "New 1", "New 2" and so on, and the Marks screen has no row for
  it.
- A mark is drawn the way round that has its holes nearer the left end.
- The Marks screen goes by each job's draft for a drafter, a checker or an admin, and by its latest
  issued list for the shop. A search there also finds a mark if one of its parts matches. Each word
  then has to be in that part's name, its job's name, or the mark's label, profile or length, apart
  from case and accents.
- A word also matches if it does with its hyphens and colons left out, so one that has nothing else
  matches everything. They're left out only of the word, so "j12" doesn't find J-12.
- The Parts column lists a mark's matching parts, with the newest job first and then in their list's
  order. It shows three, and says how many more there are. It can't be sorted by.

The plan:
- For the first piece from each spare bar, the plan picks by the most bars saved, then the least new
  steel, and then the fewest cuts and holes in rework. One millimeter of new steel outweighs any
  number of cuts and holes. In a tie that remains, the shortest spare bars choose first, and take the
  longest pieces that they can. Equal lengths go by the shapes, and never by their marks or their
  order on the list.
- Bars of one mark that give the same pieces are cut alike, and shown once with their number. Such a
  bar lies as its mark is drawn. Where a piece begins and ends is measured from the uncut bar's left
  end, and where to drill it from that piece's left end as it lies.
- On a bar with no holes, a cutting's pieces lie 5 mm apart from the left end. That goes for the
  plan's, and for those that a worker picks.
- In the totals, "Rework", "shorten" and "drill" count bars, and the pieces that they give are
  counted too. In the download, "To rework" counts bars, and "From rework" counts pieces.

Recording:
- A record is of up to 9,999 pieces, but a cutting is one log entry for any number of the bars on
  hand. The plan says what to do with any extra pieces that are recorded.
- If a worker's screen has missed a revision, or any record or undo that moved the mark's pieces,
  their record is refused once, so that they can look before they send it again. That's so even if
  the count has come back to what they saw. For rework or a cutting, it goes by the mark that the
  pieces came from.
- Every bar in a cutting's record gives the same pieces, so bars that turned out differently are
  recorded separately. A worker can leave pieces out of a planned cutting, so long as one remains. To
  pick others, they press "It gave other pieces" there, or choose "Cut into pieces" in the Record
  dialog of any mark that's on hand. That offers the job's other marks, 100 at a time, and typing
  narrows them. For a bar with holes, the worker says where each piece began, and whether it was
  turned. An impossible cutting is refused with its first fault.
- An entry can be undone by any shop worker, while all the pieces that it added are still on hand.
  A refusal names the first mark that has too few.
