# Reviews

## 2027-01-06
**Tried on the built server:** odd queries, ids, JSON and offsets; characters against their other cases and normal forms; pipelined and half-closed connections; the largest documents and pages; 500 searches at once; a shutdown while busy; a second server on the same data; damaged data; and each kind of request, and a restart, with memory full. No wrong ranking, page, phrase or highlight turned up.

**Bugs, all fixed**
1. With memory nearly full, a large SEARCH, PAGE, GET, PUT or transaction of DELETEs reset the connection, which lost its view. It should get `ERR full`.
2. A 64-word phrase over one 500 KB document took 240 MB, and could end sessions in the same way.
3. Replies to pipelined requests waited for the last of them, so a saved COMMIT could go unconfirmed for 30 s.

**For the owner to decide**
- **Spellings.** `CO2` doesn't find `CO₂`, and `CO₂` finds `Acme Co`. `istanbul` doesn't find `İstanbul`. A word isn't found if the text has a soft hyphen or a variation selector in it, or a Kangxi radical in place of its look-alike, as text from PDFs may. Folding these needs every document to be put again, and joining `²` to its word would hide words that have a footnote.
- **Changed word rules.** A build that counts `_` as a letter started on older data with no warning. `red_fox` then missed the document that has it, and `fox` found it with no excerpt. The alternative is to save the rules' version, and refuse to start or index again.
- **No quota on work.** Behind 300 slow searches, another client's search for a common word took 28 s in place of 0.1 s. Small requests and commits weren't delayed. The alternative is a limit for each address, which would also hold back an app that serves many users.
- **Views never expire.** With memory full and one view open, writers still got `ERR full` after every document was deleted, until that view closed. The alternative is a greatest age for a view, which would cut off slow readers.
- **A view ends with its connection.** That can still happen through a lack of memory: with a limit of 192 MB and 30 PUTs of 750 KB at once, two connections were dropped while their lines were read, in one run of thirteen. The alternative is a view that a client can resume by a token.
- **No sign-in.** Anyone who can reach the port can read or delete everything.
- **A data file that's cut short after a crash** is taken for an unfinished write. The store logs a line, and starts without the commits that were cut off. It refuses to start if a bit is changed, or the file is emptied.

The owner has since settled all of these, and README.md gives the rules and limits.

## 2027-01-07
**Tried on the built server:** 5,600 generated searches against a new model of matches, scores, highlights and `html`, each paged again by its token from two connections while everything was deleted; markup, control characters and odd queries, ids, pages and tokens; the largest transactions, and pages of 100 books; ties; restarts; old data through a link; a data folder that's replaced while in use; and scattered edits with memory short. No wrong match, highlight, `html` or resumed page turned up, and no confirmed commit was lost.

A *wordy* document below is one from `wordy()` in test/kept_deletes.py, which has 100 words. They're put 100 to a commit.

**Bugs, worst first**
1. **One commit of DELETEs on a full server ends every session, and can stop the server answering.**
   - Input: with `STET_MEMORY=96M`, put wordy documents until `ERR full`, which takes about 23,100. Then delete a random 1,000 in one transaction. It needs no view or token.
   - Right: `OK` or `ERR full`, and the other connections carry on. NOTES.md says that small reads and deleting go on when memory is short.
   - Seen, in five runs of five: the writer, a reader with a view and an idle connection were reset. New connections were accepted, but OPEN got no reply, for over six minutes in the longest try. A restart cured it, and showed that the commit had been saved. With 256M, 64,600 documents and 2,000 DELETEs, the connections were reset too, but new ones could read.
2. **The same happens under a token, which then can't be released.**
   - Input: with 96M, put `d0`, `d1` and so on until `ERR full`. Every 20th has the body `stub`, and the rest have `page` and 700 full stops. Delete the last tenth, 100 at a time. Send OPEN, `KEEP 600` and CLOSE. Then delete the 3,720 stubs in one transaction.
   - Right: `ERR full`, as NOTES.md says of a commit that would take memory past 90% while there's a token. KEPT, RESUME and RELEASE go on.
   - Seen: both connections were reset, and RELEASE got no reply on three new ones in 45 s. The commit had been saved, and the restart ended the token. It was the same with 256M and 10,000 stubs.
3. **Deleting documents makes a server that had room refuse every PUT until it's restarted, with no view or token.**
   - Input: with 256M, which holds 64,600 wordy documents, put 50,000. Delete a random 2,000 in one transaction. Then put `{"body":"fox"}`.
   - Right: `OK`, since there's less data than when PUTs last worked. README.md warns of this only for what an old view held, and no view was ever opened.
   - Seen: memory went from 148 MB to 198 MB. The PUT got `ERR full`, also 70 s later and after 100 more were deleted. It worked after a restart, at 136 MB. With 512M full of 131,000 documents, deleting 2,500 left even a transaction of 100 DELETEs refused, which NOTES.md allows only while there's a token.
4. **A transaction that's within every limit gets `ERR too_large`.**
   - Input: commit 1,000 documents that each have 250 different SHA-256 sums in hex, which is 15.5 MiB and 250,000 words. Then replace them all with new sums in one transaction.
   - Right: `OK`. README.md allows 16 MiB, 250,000 words added and 250,000 removed.
   - Seen: every PUT got `OK`, and COMMIT got `ERR too_large`. The log names a limit of 64 MiB, which README.md doesn't. It works with 900 documents.
5. **A tie can go to the later document or passage, depending on the order of the query's words.**
   - Input: put `one` as `red fox snow`, `two` as `fox snow blue`, and then eight documents of `fox and hen`. Send `SEARCH blue fox snow red`.
   - Right: `one` comes first. The two are the same length, `red` and `blue` are equally rare, and README.md gives ties to the earlier PUT.
   - Seen: `two` came first, with 3.5205547212493147 against 3.5205547212493142. `SEARCH red fox snow blue` swaps the scores and the order. Paging is still stable.
   - Excerpts do it too. Put `{"title":"red fox snow","body":"fox snow blue"}`, one document of `snow fox` and eight of `fox`. The first query shows `body`, where NOTES.md says that the earliest of equal passages is shown.

**For the owner to decide**
- **A hyphen straight after a closing quote excludes.** `"Star Wars"-themed` leaves out the document that says `A Star Wars-themed party`, with no warning, and finds the other ones about Star Wars. The alternative is that `+` and `-` count only at the start or after whitespace.
- **A footnote mark that's a letter hides its word.** `aspirin` doesn't find `Aspirinᵃ`. README.md says that superscripts such as `²` only separate words, but NOTES.md says that a letter's compatible forms match. Splitting there would also split `1ˢᵗ` and phonetic spellings.
- **Only `html` is escaped,** as README.md says. A front end that shows a hit's `id`, `field` or `text` beside it, without escaping them, lets a writer put a script in its page. The alternative is to give escaped copies of the id and the field too.
