# Notes

## Open questions
There are none.

## Rules that always hold

### Who sees and does what
- A visitor sees nothing but the sign-in form, and nobody joins without a recruiter's invitation. Someone who is disabled can do no more than a visitor, though their results still count.
- Disabling or demoting a recruiter withdraws each unaccepted invitation that they were the last to send, and restoring them brings none back.
- Nobody is renamed or invited with a name that someone else on the team has, even someone invited or disabled.
- An interviewer sees the assessments, the openings and who is in them, and each candidate's name, headline and results, with their notes. Only the recruiter learns anything of contact details, private notes, answers about further contact, remembered addresses, offers or suggestions, whether on a screen, in a download or by trying an import.
- Only the recruiter previews or imports a file, or changes assessments, openings, candidates, who is in an opening, answers, offers, the age limit or the team.
- Anyone on the team can record a result, under their own account, unless they already have 100 for that candidate. Only its author edits it. The recruiter can delete it too, since its author may have left.

### What counts
- A candidate skips an assessment exactly when the result that counts is a pass. That result is from the latest day that has any, and has to be within the age limit, so an older pass never makes up for a newer failure.
- On that day, each author's last entry stands. If any of those is a failure, the last entered failure counts, whichever colleague typed first, and otherwise the last entered pass does. A correction keeps its place in the order of entry.
- A result or an offer is only recorded, corrected or imported with a day from 1 January 2000 through today, which is the date in São Paulo wherever the reader is. The refusal of an earlier day gives that limit.

### Who is suggested
- An opening suggests everyone in the book, once each, however far they got and whatever they failed. It leaves out those who declined, those who accepted an offer and still work here, and those who are in that opening or were stopped there. A closed opening suggests nobody, and takes nobody new.
- Nobody is ranked below a person who has more assessments left.
- Nobody is shown as having agreed unless they did. Someone who was never asked is marked "Ask first".
- Long notes on results never cost the recruiter a ranking or a download.

### Refusals
- Someone who declined can't be brought into an opening.
- A refusal is always saved, with no question asked, however out of date the recruiter's screen is. It stays until the recruiter notes another answer, which the page first asks them to confirm, naming the person and the day of the refusal.
- An address that leaves a Declined entry, by an edit or by its erasure, is remembered in a form that can be matched but not read back. An entry that's given it becomes Declined in the same change. It's forgotten only when the recruiter notes another answer for an entry that has it, or for the entry that it was edited off.

### Imports and downloads
- A preview saves nothing. An import saves exactly what its preview showed, or nothing, and a file with any problem can't be imported.
- No import undoes a refusal, changes a saved result or the details of someone in the book, or lets a pass hide a failure of the same day.
- No import adds someone under a remembered address, or someone who can be suggested under the name of an entry that was already Declined.
- No import adds a result to an entry twice, even if the first was corrected or deleted, so importing a file again straight afterwards changes nothing. The book remembers each one's assessment, day and outcome until that entry is erased or that assessment is deleted.
- A download agrees with the opening's page, as it is at that moment for that user: the same people, once each, in the same order, with the same assessments left. It changes nothing in the book, and nothing that was typed runs as a formula when it's opened.

### The book stays whole
- An opening needs at least one assessment, and lists none twice.
- Nothing refers to a candidate, an assessment or an opening that's gone. So erasing a candidate leaves nothing about them in the book, but for the addresses of one who is Declined.

## Other rules
- Two assessments can't share a name, and two candidates can't share an email address. Names, including the team's, are compared without case or the spaces around them, and addresses without case.
- A name or a job title has up to 100 characters, a headline or a phone 120, and notes 4,000.
- Someone whom ADMIN_EMAIL adds starts as "Recruiter", or if that's taken, as "Recruiter 2", "Recruiter 3" and so on.
- The age limit is in calendar months, from 1 to 120. With 12, a result from 1 March counts through the next 1 March. If the month is too short, it counts through that month's last day. A pass's tile warns on that day and the 30 before it.
- A pass that stands and loses to a failure is listed as "Outweighed by a failure that day", even outside the age limit. Any other result that loses is "Replaced by a later result".
- Among people with as many assessments left, those with fewer failures that count come first, then those who agreed to contact, and then those whose passes will last longest.
- "Agreed" and "Not asked" are turned away, with a message, if the answer has changed since the screen was drawn. Noting the same answer again keeps its date.
- An entry's page says that its address declined before while that address is remembered. Its refusal is dated the day that it was given the address, and stays if the address is changed again.
- Declining doesn't stop interviews that are under way. The recruiter is shown a warning there, and decides.
- An offer is a record of what happened, so it can be for a closed opening, or for someone with assessments left. A candidate has at most one for each opening.
- Closing an opening stops everyone's interviews for it, even those of someone who was picked up since the screen was drawn, and reopening it resumes none.
- An assessment can't be deleted while an opening needs it or it has results, nor an opening once anyone has been in it or had an offer for it.

### Forms
- Escape, or a click outside a dialog, asks before it drops what was typed there. Cancel doesn't ask.
- A form stays open with all that was entered when its row leaves the list behind it, and Save still records it. If what it's about has been erased or deleted, it stays open and says that it can't be saved.
- A recruiter who is demoted loses any open form for an offer, or for editing a candidate, an opening or an assessment, and is told so. A form for adding one of those three stays open, and its Save is refused.

### An import's file
- It's CSV with commas or semicolons, in UTF-8 or else Windows-1252. Empty rows and the spaces around a cell are ignored. Empty rows don't count towards the limit, but rows keep the numbers that the spreadsheet gives them.
- The header names the columns, in any order and case. `name` and `email` are required, and the others are `headline`, `phone`, `private notes`, `answer`, `assessment`, `outcome`, `date` and `result notes`. Any other column, or a repeated one, is a problem. So is a cell that's filled in under no heading.
- Every row needs a name and an address. Rows with one address are one person, and must have one name. A new person gets the first nonblank cell for each detail. Rows for a remembered address that no entry has are skipped.
- An answer is `agreed`, `declined` or blank. Any `declined` row makes that person Declined, and otherwise `agreed` replaces only Not asked. An answer that changes is dated the day of the import.
- A row has a result if any of its four cells for one is filled in, even just the notes. It then needs an assessment that's in the book, `passed` or `failed`, and a date. Names and words are matched without case.
- A date is 2026-03-31 or 31/03/2026, with all of its digits. So 3/2/2026, which is how a month-first spreadsheet writes it, is a problem.
- Results are saved as the recruiter's, in the file's order. One is skipped if the book, an earlier import or an earlier row has that person, assessment, day and outcome, whoever entered it. A pass is also skipped if the book or any row has a failure for that person, assessment and day.
- Whatever a form would refuse is a problem, even in a row that would be skipped or a detail that wouldn't be used. So is each result that would go over the recruiter's 100 for a candidate, towards which skipped results don't count.
- A new person is a problem if someone in the book has their name, and one of the two has declined while the other hasn't. That goes by the book before the import, and is listed once, at the person's first row, under `name`. The message says to make the addresses agree, or to add the person by hand first.
- Problems are listed by row, each with its column. After 100, the page only says how many more there are. Rows aren't checked without a `name` and an `email` column, or past a broken quote or a row that's wider than any spreadsheet.
- The preview shows who is new, who is in the book and under what name, whose answer will change, how many results will be added, and what's skipped and why, as that a result was imported before and then corrected or deleted. If it would differ by the time it's confirmed, nothing is saved, and the page says so and shows the new one.

### An opening's file
- Everyone on the team can download it, whether the opening is open or closed. It's named for the opening and today, as in `Backend 2027-03-01.csv`, and the browser replaces what a file's name can't have.
- It's CSV with semicolons and CR LF, in UTF-8 with a byte-order mark. After the header come the people in the opening, and then the suggestions from all of their pages.
- The columns are `name`, `email`, `phone`, `answer`, `status` and `left`, and then the opening's assessments, in its order and under their names. In an interviewer's file, `email`, `phone` and `answer` are blank.
- `answer` is Agreed, Not asked or Declined, and `status` is Interviewing, Stopped, Opening closed or Suggested.
- An assessment's cell is `Passed 05/11/2026`, `Failed 20/01/2027`, `Too old 28/02/2026` or `Not taken`, with the day first. Every row has them, even where the page draws no tiles.
- A cell that starts with `=`, `+`, `-`, `@`, a tab or a line break could run as a formula, and gets an apostrophe in front. So does a formula after a comma, a semicolon, a tab or a line break inside a cell, in case the spreadsheet splits it there.
- A phone number or a name that a spreadsheet might read as some other number or a date gets one too, as `011912345678` and `(11) 91234-5678` do. Up to 11 plain digits with no zero in front don't.
