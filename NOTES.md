# Notes

## Open questions
The brief leaves these open. Each says what the app does until the owner decides otherwise.

1. **May someone who was never asked about further contact be suggested?** The brief bars only those who declined. So they're suggested, marked "Ask first".
2. **Which of two results on the same day is the latest?** The one that was entered last, so a retake in the afternoon replaces the morning's result. If two interviewers disagree about one interview, the second to type it in decides. Correcting a result doesn't count as entering it again.
3. **Does a recent failure rule someone out?** No. That assessment is left for them to take again, and the failure is shown.
4. **Who is a "past finalist"?** Anyone in the book, however far they got, unless they've accepted an offer and still work here.
5. **May the recruiter change an interviewer's result?** The recruiter may delete one, since its author may have left, but can't rewrite it.

## Rules that always hold

### Who sees and does what
- A visitor sees nothing but the sign-in form. Nobody joins without the recruiter's invitation.
- Someone who has been disabled can do no more than a visitor. Their results still count.
- An interviewer sees the assessments, the openings and who is in them, and each candidate's name, headline and results, with their notes.
- Only the recruiter sees contact details, private notes, answers about further contact, offers and suggestions.
- Only the recruiter changes assessments, openings, candidates, who is in an opening, offers, the age limit and the team.
- Anyone on the team can record a result, and only in their own name.
- Nobody edits a result that someone else entered. Only its author or the recruiter deletes it.

### What counts
- Only a candidate's latest result for an assessment counts. An older pass never makes up for a newer failure.
- A result counts only while it's within the recruiter's age limit.
- An assessment can be skipped exactly when the result that counts is a pass.
- No result is dated in the future.

### Who is suggested
- Someone who declined further contact is never suggested, and can't be brought into an opening.
- A refusal is always saved, however out of date the recruiter's screen is.
- A refusal stays until the recruiter notes another answer for that person, or erases them.
- Nobody is suggested twice, or shown as having agreed unless they did.
- Nobody is ranked below a person who has more assessments left.

### The book stays whole
- An opening needs at least one assessment, and lists none twice.
- Nothing refers to a candidate, an assessment or an opening that's gone. So erasing a candidate leaves nothing about them in the book.

## Other rules
- "Today" is the date in São Paulo, wherever the reader is.
- Two assessments can't share a name, and two candidates can't share an email address.
- The age limit is in calendar months, from 1 to 120, and starts at 12. With 12, a result from 1 March counts through the next 1 March. If the month is too short, it counts through that month's last day.
- Among people with as many assessments left, those with fewer failures that count come first, then those who agreed to contact, and then those whose passes will last longest.
- Someone who is in an opening, or was stopped there, isn't suggested for it again. A closed opening has no suggestions, and takes nobody new.
- "Agreed" and "Not asked" are turned away, with a message, if the answer has changed since the screen was drawn. Noting the same answer again keeps its date.
- Declining further contact doesn't stop interviews that are under way. The recruiter is shown a warning there, and decides.
- An offer is a record of what happened, so it can be for a closed opening, or for someone with assessments left. A candidate has at most one for each opening, and it can't be dated in the future.
- Erasing a candidate also forgets that they declined contact. Backups, and the store's log on disk, aren't rewritten.
- Closing an opening stops everyone's interviews for it, and reopening it resumes none.
- An assessment can't be deleted while an opening needs it or it has results, nor an opening once anyone has been in it or had an offer for it.
- Escape, or a click outside a dialog, asks before it drops what was typed there. Cancel doesn't ask.
