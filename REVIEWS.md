# Reviews

## 8 January 2027, of aa97e80
I found one bug, which takes deliberate misuse or a very large book. I saw no wrong ranking, leak or lost change.

### Bug: long notes on results can shut the recruiter out of every open opening
- **Input:** a book with one assessment, an open opening that needs it, and 200 candidates. One interviewer records 100 results for each of 170 of them, each with a note of 4,000 `😀`. Every call is within the limits and is accepted, and a script makes them all in 10 seconds. The recruiter's own imports do the same, at 17,500 people with four results each and notes of 4,000 plain letters. 15,000 such people still work.
- **Right answer:** the openings, the ranking and the file, none of which shows a note. NOTES.md says that a download of 20,000 people takes under five seconds, and an interviewer shouldn't be able to stop the recruiter's work.
- **What it did:** the recruiter's first screen and the opening's page say only "Something went wrong." `suggestions/previews`, `suggestions/for_opening` and `downloads/of_opening` answer 507, "this needs more than a request's memory limit of 268435456 bytes". It's the same after disabling the interviewer and restarting. Candidates still opens.

### For the owner to decide
The rules allow each of these, and I saw each happen.
1. **An old spreadsheet can bring back someone who declined, as Agreed.** Import Maria as `agreed`, change her address, and then note that she declined. Importing that file again adds a second Maria under the old address, who is Agreed and suggested. The preview lists her as new. Should it warn when a new person has the name of someone in the book?
2. **An imported refusal can miss its person.** Bia is in the book with no address, and the file has `Bia,bia@x.com,declined`. That adds a second, declined Bia, and the first is still suggested.
3. **Someone who asked to be erased comes back with an old file,** as Agreed and suggested, unless they had also declined.
4. **A mistyped address can wipe out another person's refusal.** Kim declines and is erased. Lia is added with Kim's address by mistake, and so is Declined. If the recruiter confirms Agreed before correcting the address, Kim's refusal is forgotten, and a new entry for Kim is suggested.
5. **A mistyped year hides a failure.** João passed on 1 October 2026. A failure dated `0027-01-05` is accepted, and he still skips the assessment. Import takes `01/01/0026` too. Should there be an earliest day?
6. **A month-first sheet with all its digits can turn a failure into a pass.** A pass on `02/10/2026` and a failure on `10/01/2026`, meant as February and October, import with no problem, and the pass counts. The preview shows no dates.
7. **An interviewer can pass for a colleague.** Bo can rename himself `Ann` followed by a zero-width space, and his results then look like hers. Likewise, "System design" with two spaces or a no-break space is a second assessment, which splits the results.
8. **The recruiter's download has the address of someone who declined while in the opening,** as the ticket's second case asks. Writing to the whole `email` column would reach them.
9. **A formula after a space gets no apostrophe,** as in ` =1+1` or `a, =1+1`. That would matter in a spreadsheet that trims spaces as it reads. There's none here to try it in.
10. **One Windows-1252 letter in a UTF-8 file garbles every other accent,** so João is read as `JoÃ£o`. The preview shows it, but reports no problem, and a later import can't correct the names.

### What I tried
I used the built server, by its calls and in Chromium. These worked, apart from what's noted:
- **Downloads:** about 40 odd names and phones, a title with a slash, and the page and the file across midnight in São Paulo. 20,000 people with eight results each take 0.3 s. Two cases that no real opening reaches give no file: 200 assessments with 20,000 people (150 work), and a title of 100 Chinese characters.
- **Imports:** encodings, line ends, blank and short rows, stray quotes, odd dates and addresses, a file that's replaced after its preview, three confirmations at once, 20,000 rows, and killing the server partway.
- **Access:** visitors, interviewers, a demoted recruiter, another person's result, a replayed request, withdrawn invitations, two recruiters who disable each other, 120 results at once, and restarts.
- **The page:** stale edits and confirmations, double presses, a slow network, lists that move under an open dialog, and salaries in Brazilian notation.
- **Size:** with 20,000 people, each open opening adds about 0.15 s to the recruiter's first screen.
