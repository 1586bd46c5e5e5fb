# Reviews

## 2027-01-08, of af7a3cb

### Bugs
Every bar here is IPE200. Both bugs were seen on the shop's screen.

**1. Recording one step, exactly as planned, can spoil the rest of the plan.**
- Input: issue these, and record one of each as made: 11000 with a hole at 50 (B1), 8500 with holes at 50 and 8450 (B2), and 9500 with a hole at 50 (B3). Replace them with two 7000 with a hole at 50 (B4) and two plain 5000 (B5), and issue that. The plan is B1 into 2 × B5, B2 into B4 and B3 into B4, with nothing made new. A worker records "B2 into B4".
- Right answer: the other two steps still stand, and nothing is made new. The shop did just what it was told, and the checker issued the list at that cost. README.md allows that a cleverer nesting may exist, but not that the plan loses the one that it has handed out.
- What it did: with no warning, the plan became B1 into B4, B3 into B5, and "Make new 1, 5.0 m of steel". A workmate who is already sawing B1 into two B5 has lost their instructions, and can't record the work (bug 2).
- How often: of 3,156 small random jobs that had a cutting, 24 had a step that took another cutting off the plan when it was recorded. In 3, the plan then called for more new steel.

**2. A cutting that has been done can't be recorded on the page once it has left the plan.**
- Input: four plain 12000 (B1) are made, and revision 2 makes them eight plain 5900 (B2). A worker saws a bar into two B2, as shown. Before they press Record, revision 3 makes those 5950 (B3). Bug 1 gets there too, with no revision.
- Right answer: they can record one B1 cut into 2 × B2. NOTES.md says that the shop can record any work that could have been done on the job's marks, "even if the plan doesn't call for it", and the page lets them for a single rework. NOTES.md also says that the page offers the plan's cuttings, but a worker has no other way to reach the server.
- What it did: the only cutting on offer was B1 into 2 × B3. B1's other dialog had only "Made new", "Reworked into B2", "Reworked into B3" and "Scrapped". So the count can only be put right by a false entry, such as a piece made from new steel, and the log keeps that for good.

### For the owner to decide
README.md or NOTES.md names each of these gaps. Each was tried, and could hurt a user.
- **Long bars are used up for stubs.** Ten spare plain 12000 and a need for ten plain 300 give a plan that cuts into all ten, though one would do. Offcuts aren't tracked, so 117 m of steel leaves the books while the totals say that nothing is scrapped.
- **A simple nesting can be missed.** A spare plain 12000 and a 7000 are to become one 6500 and two 5900. The plan takes the 6500 from the 12000 and a 5900 from the 7000, and makes a 5900 new. The other way round, nothing is made new.
- **A hole beyond the bar's end can be read as two holes.** "6,500" on a 6000 bar is saved as holes at 6 and 500, and "1,050" on a 1000 bar as 1 and 50, with no warning. That could come from shortening a bar in a spreadsheet and forgetting its last hole.
- **Inches still get in.** A row of 240 with no heading, or with a sixth column "Unit" that says "in", is saved as 240 mm.
- **The shop finds a part only by its issued name.** After a drafter replaces Post with Column, a worker finds "post" and not "column". This is NOTES.md's open question.
- **Very large data takes a screen away.** A job's plan is refused for memory with 3,000 spare marks that each fit 1,000 missing ones, and times out at 30 s with 1,000 bars of 100 scattered holes cut to about a meter. The shop then has no screen to record on. The Marks screen works with 175 jobs of 1,000 parts with 100 holes each, but with 200 it's refused for memory, for the office and the shop alike. Marks are never removed, so that would last. README.md doesn't give this last limit.
- **These still stand, though the owner has answered them before.** A left-hand and a right-hand angle share a mark. A cut may be 20 mm from a lost hole's center, or take off 1 mm. Four pieces that one worker records as made, and another as reworked, count as eight.

### What else was tried, with no bug found
- On the built server, 6,932 random jobs against a separate check of the steel: no unwanted hole, no piece made new that a bar had room for, and the same new steel in the preview as in the shop's plan.
- Six jobs of 1,000 parts with uneven lengths, holes and quantities, which each planned in under 1 s.
- Nineteen odd pastes, seven calls as a visitor and as each role below admin, twelve records of one cutting at once, extreme numbers, and a record sent again after the server was killed.
- On the page: replies lost for two minutes, two drafters on one part, a change behind a checker's open dialog, searches, sorting and odd addresses on the Marks screen, its look on a phone, and 300 random steps.

## 2027-01-08, second review, of 68b6704
The code hasn't changed since the review above, so its two bugs still stand.

### Bugs
Both were seen on the page, in Chromium, against the built server.

**1. A paste with ditto marks loses rows, with no warning.**
- Input: a job has issued Joist 6000, Post 3000, Brace 2000 and Tie 1500. A drafter pastes this, with tabs between the cells. The two ditto marks are each one bare `"`.

  | Part | Profile | Length | Holes | Quantity | Finish |
  |-|-|-|-|-|-|
  | Joist | IPE200 | 5800 | | 6 | galvanized |
  | Post | HEA160 | 2800 | | 4 | " |
  | Brace | L50X5 | 1800 | | 8 | " |
  | Tie | L50X5 | 1300 | | 2 | painted |

- Right answer: all four rows are saved, or the paste is refused, as it is with three ditto marks. NOTES.md says that a cell that begins with a quotation mark has to be quoted as in CSV, and two dittos happen to pass for that. But they're an ordinary way to fill in a parts list, and no owner would want a whole row dropped because of a column that the app doesn't read.
- What it did: it said "This adds 0 parts and replaces 3", and saved. Brace stayed at 2000, so it isn't among the changes for the checker, and the shop would make eight of the wrong length. The count is the only hint.
- Every row after the first ditto is lost, up to and including the second one's, however far apart they are. On a new job those parts are just missing.
- It needs no extra column. With no heading, the rows `Joist, IPE200, 6000, , 6` and `", IPE200, 5000, , 4` and `", IPE200, 4000, , 2` (tabs again) saved two parts. The 5000s were gone, and the 4000s were named "IPE200 5000 4".

**2. Recording a step as planned can reshuffle the other steps, even in a job with no cuttings.** This widens bug 1 above, which was seen only with cuttings.
- Input: every bar is IPE200. One 6000 with holes at 50 and 5950 (B1) and two 6000 with a hole at 50 (B2) are made. A revision replaces them with a 5500 with a hole at 50 (B3), a 5000 with a hole at 50 (B4) and a plain 4500 (B5). The plan is B1 into B3, B2 into B4 and B2 into B5, with nothing made new. A worker records "B2 into B5".
- Right answer: B1 into B3 and B2 into B4 still stand. The shop did as it was told, and swapping them gains nothing.
- What it did: with no warning, the plan became B1 into B4 and B2 into B3. If a workmate is already sawing the other B2 into B4, the next worker cuts a second B4 from B1. Once both were recorded, the plan was "Make new 1, 5.5 m of steel".
- How often: in 12 of 1,521 small random jobs with no cuttings. In 3,042 jobs, half of them with bars long enough to split, recording a mark's planned new pieces or its planned scrap never changed another step.

### For the owner to decide
Each was tried, and could hurt a user.
- **Some lists of holes are misread with no warning.** On a 6000 bar, "62,500; 187,250" (a decimal comma and three places) is saved as holes at 62, 187, 250 and 500. "100,1062,5" is saved as 5, 100 and 1062, which NOTES.md allows. And "50, +70, +1000", where each hole is measured from the last, is saved as 50, 70 and 1000.
- **An old draft can still give one shape two marks.** A build from before the hyphen rule issued a plain IPE-200 of 5900, and another job's draft had a plain IPE200 of 5900. After the upgrade, issuing that draft gave it a second mark, and from then on "ipe 200" was saved as IPE200 and missed the plant's IPE-200 marks. README.md says to save again a part that "keeps its hyphens", but this part has none, and the page doesn't point it out.
- **Every open shop screen plans its job again after any save in the plant.** With twelve screens on a revised job of 1,000 parts, a drafter's ten saves on another job took 110 s of the server's CPU in 20 s, though the saves stayed quick. On a job that takes 5 s to plan, 4 of 30 requests at once timed out. README.md's times are for one request.

### What else was tried, with no bug found
- In Chromium: pasting, checking and recording jobs of 1,000 parts with 4, 20 and 100 holes each. The shop's screen opened in 5, 8 and 15 s, and a record took 2, 4 and 10 s.
- Downloading a list and pasting it back, with names that have quotation marks, line breaks, accents or a leading sign. The tables' searches and sorting, the log's pages, odd counts such as "2,0", and the shop's drawings on a desktop and a phone.
- Going back to another job with a dialog open, reloading with one half filled in, a list that changes behind the Remove, Undo and Take back questions, and a change just before the checker opens the Issue dialog.
- Demoting and disabling someone with a draft open, inviting an address that's taken, and restarting after the first admin was demoted.
- Upgrading data that 4c6b25e saved, eight kills while six callers issued and recorded, a second server on the same data, and a data file cut short. Nothing that had been confirmed was lost, and the last two were refused at the start.
- Eight more kinds of 1,000-part revision, with mixed quantities, holes and stubs, which each planned in under 6 s.
