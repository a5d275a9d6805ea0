# Reviews

## 2027-01-06
**Tried on the built server:** odd queries, ids, JSON and offsets; characters against their other cases and normal forms; pipelined and half-closed connections; the largest documents and pages; 500 searches at once; a shutdown while busy; a second server on the same data; damaged data; and each kind of request, and a restart, with memory full. No wrong ranking, page, phrase or highlight turned up.

**Bugs, all fixed**
1. With memory nearly full, a large SEARCH, PAGE, GET, PUT or transaction of DELETEs reset the connection, which lost its view. It should get `ERR full`.
2. A 64-word phrase over one 500 KB document took 240 MB, and could end sessions in the same way.
3. Replies to pipelined requests waited for the last of them, so a saved COMMIT could go unconfirmed for 30 s.

**For the owner to decide**
- **Spellings.** `CO2` doesn't find `CO₂`, and `CO₂` finds `Acme Co`. `istanbul` doesn't find `İstanbul`. A word isn't found if the text has a soft hyphen or a variation selector in it, or a Kangxi radical in place of its look-alike, as text from PDFs may. Folding these needs every document to be put again, and joining `²` to its word would hide words that have a footnote.
- **Changed word rules.** A build that counts `_` as a letter started on older data with no warning. `red_fox` then missed the document that has it, and `fox` found it with no excerpt. The alternative is to save the rules' version, and refuse to start or index again.
- **No quota on work.** Behind 300 slow searches, another client's search for a common word took 28 s in place of 0.1 s. Small requests and commits weren't delayed. The alternative is a limit for each address, which would also hold back an app that serves many users.
- **Views never expire.** With memory full and one view open, writers still got `ERR full` after every document was deleted, until that view closed. The alternative is a greatest age for a view, which would cut off slow readers.
- **A view ends with its connection.** That can still happen through a lack of memory: with a limit of 192 MB and 30 PUTs of 750 KB at once, two connections were dropped while their lines were read, in one run of thirteen. The alternative is a view that a client can resume by a token.
- **No sign-in.** Anyone who can reach the port can read or delete everything.
- **A data file that's cut short after a crash** is taken for an unfinished write. The store logs a line, and starts without the commits that were cut off. It refuses to start if a bit is changed, or the file is emptied.

The owner has since settled all of these, and README.md gives the rules and limits.

## 2027-01-07
**Tried on the built server:** 5,600 generated searches against a new model of matches, scores, highlights and `html`, each paged again by its token from two connections while everything was deleted; markup, control characters and odd queries, ids, pages and tokens; the largest transactions, and pages of 100 books; ties; restarts; old data through a link; a data folder that's replaced while in use; and scattered edits with memory short. No wrong match, highlight, `html` or resumed page turned up, and no confirmed commit was lost.

A *wordy* document below is one from `wordy()` in test/kept_deletes.py, which has 100 words. They're put 100 to a commit.

**Bugs, worst first**
1. **One commit of DELETEs on a full server ends every session, and can stop the server answering.**
   - Input: with `STET_MEMORY=96M`, put wordy documents until `ERR full`, which takes about 23,100. Then delete a random 1,000 in one transaction. It needs no view or token.
   - Right: `OK` or `ERR full`, and the other connections carry on. NOTES.md says that small reads and deleting go on when memory is short.
   - Seen, in five runs of five: the writer, a reader with a view and an idle connection were reset. New connections were accepted, but OPEN got no reply, for over six minutes in the longest try. A restart cured it, and showed that the commit had been saved. With 256M, 64,600 documents and 2,000 DELETEs, the connections were reset too, but new ones could read.
2. **The same happens under a token, which then can't be released.**
   - Input: with 96M, put `d0`, `d1` and so on until `ERR full`. Every 20th has the body `stub`, and the rest have `page` and 700 full stops. Delete the last tenth, 100 at a time. Send OPEN, `KEEP 600` and CLOSE. Then delete the 3,720 stubs in one transaction.
   - Right: `ERR full`, as NOTES.md says of a commit that would take memory past 90% while there's a token. KEPT, RESUME and RELEASE go on.
   - Seen: both connections were reset, and RELEASE got no reply on three new ones in 45 s. The commit had been saved, and the restart ended the token. It was the same with 256M and 10,000 stubs.
3. **Deleting documents makes a server that had room refuse every PUT until it's restarted, with no view or token.**
   - Input: with 256M, which holds 64,600 wordy documents, put 50,000. Delete a random 2,000 in one transaction. Then put `{"body":"fox"}`.
   - Right: `OK`, since there's less data than when PUTs last worked. README.md warns of this only for what an old view held, and no view was ever opened.
   - Seen: memory went from 148 MB to 198 MB. The PUT got `ERR full`, also 70 s later and after 100 more were deleted. It worked after a restart, at 136 MB. With 512M full of 131,000 documents, deleting 2,500 left even a transaction of 100 DELETEs refused, which NOTES.md allows only while there's a token.
4. **A transaction that's within every limit gets `ERR too_large`.**
   - Input: commit 1,000 documents that each have 250 different SHA-256 sums in hex, which is 15.5 MiB and 250,000 words. Then replace them all with new sums in one transaction.
   - Right: `OK`. README.md allows 16 MiB, 250,000 words added and 250,000 removed.
   - Seen: every PUT got `OK`, and COMMIT got `ERR too_large`. The log names a limit of 64 MiB, which README.md doesn't. It works with 900 documents.
5. **A tie can go to the later document or passage, depending on the order of the query's words.**
   - Input: put `one` as `red fox snow`, `two` as `fox snow blue`, and then eight documents of `fox and hen`. Send `SEARCH blue fox snow red`.
   - Right: `one` comes first. The two are the same length, `red` and `blue` are equally rare, and README.md gives ties to the earlier PUT.
   - Seen: `two` came first, with 3.5205547212493147 against 3.5205547212493142. `SEARCH red fox snow blue` swaps the scores and the order. Paging is still stable.
   - Excerpts do it too. Put `{"title":"red fox snow","body":"fox snow blue"}`, one document of `snow fox` and eight of `fox`. The first query shows `body`, where NOTES.md says that the earliest of equal passages is shown.

**For the owner to decide**
- **A hyphen straight after a closing quote excludes.** `"Star Wars"-themed` leaves out the document that says `A Star Wars-themed party`, with no warning, and finds the other ones about Star Wars. The alternative is that `+` and `-` count only at the start or after whitespace.
- **A footnote mark that's a letter hides its word.** `aspirin` doesn't find `Aspirinᵃ`. README.md says that superscripts such as `²` only separate words, but NOTES.md says that a letter's compatible forms match. Splitting there would also split `1ˢᵗ` and phonetic spellings.
- **Only `html` is escaped,** as README.md says. A front end that shows a hit's `id`, `field` or `text` beside it, without escaping them, lets a writer put a script in its page. The alternative is to give escaped copies of the id and the field too.

## 2027-01-07, second review
The code is as the last review found it, so its five bugs still stand.

**Tried on the built server:** the choice of excerpt for 17,000 hits, against a new model; 90 more spellings and queries; deeply nested JSON; connections that are silent for half an hour, slow, cut off or resemble HTTP; 300 writers at once; pages of Chinese, Russian and Korean books; 25 kills and shutdowns among eight writers; a data file that can't grow; minutes of steady replacing; restarts of a full server with ten shapes of data; upgrades of a full server; memory filled by readers alone; and small commits under an open view. No confirmed commit was lost or split. The only wrong excerpts were ties, as in bug 5 above.

**Bug**
1. **While a view is open, deleting documents one at a time uses up the memory, and ends sessions.** Unlike bugs 1 and 2 above, it needs no large commit, no full server and no token.
   - Input: with `STET_MEMORY=96M`, put 20,000 wordy documents, of the 23,100 that fit. A reader sends OPEN and `SEARCH w5000`, and stays connected. A writer then deletes random documents, one to a commit. If that fails, it tries again after 0.2 s, and reconnects if it has to.
   - Right: the writer gets `OK` or `ERR full`, and the reader goes on paging. README.md says that an old view can leave *writers* with `ERR full`, and NOTES.md that small reads go on.
   - Seen: after about 1,300 DELETEs, commits got `ERR full`, or `ERR maybe_saved` though the disk was sound, and the writer was reset again and again. It was the same with 256M, after about 3,240 of 55,000. Of six runs with up to two minutes of retries, two reset the reader, which lost its view, and left a new connection with no reply for 15 s. In three others, the reader's `PAGE 0 10` got `ERR full`. The server answered again once the reader had gone.
   - With no view, all 23,200 documents of a full server were deleted in this way with no refusal. With a token in place of the open view, the writer got `ERR full` after 548, and kept its connection.

**For the owner to decide**
- **An excerpt can be cut at an apostrophe or a decimal point, which changes its sense.** `you can't take it` ended as `you can …`, and `Give 2.5 mg` began as `… 5 mg`. By the word rules, no word was cut. The alternative is to cut at whitespace where there's some nearby.
- **`html` keeps a right-to-left override (U+202E) that's never closed,** as NOTES.md says of control characters. In an inline element, that would reverse the front end's own text after it, though this wasn't tried in a browser. The alternative is to drop such characters, or to have README.md advise `<bdi>`.
- **Readers who send the same query don't share its memory.** README.md says that tokens for the same SEARCH share it, but that holds only for several KEEPs after one request. With 256M and 100,000 short documents, sending its requests for page 1 with `SEARCH the` 104 times took memory from 23 MB to 191 MB, and the next KEEP got `ERR full`. Nothing was committed meanwhile. The alternative is to share equal searches of one version, or to say that they aren't shared.
- **More look-alikes hide words.** The Kangxi radicals count as their characters, but those from U+2E80 to U+2EF3, which text from PDFs may also have, only separate words. So `長崎` doesn't find `⻑崎`, nor `青森` `⻘森`, and `日本` finds `日⻄本`. Also, `п'ять` doesn't find `пʼять` (U+02BC), `محمد` doesn't find it stretched with U+0640, and `install` doesn't find `1️⃣Install`. Folding these means indexing again.
- **Only an ASCII hyphen excludes.** `fox –wolf`, with the dash that a word processor puts there, seeks `wolf` with no warning, and so do `－` and `−`. Curly quotes are allowed for that very reason. The alternative is to take these as `-` at a term's start.
- **A line has a minute to arrive, which README.md's limits don't say.** A PUT of 1 MB at 12 KB/s was cut off with no reply, which ends the connection's view and transaction. The alternative is to time only the silences.

The bugs of both these reviews have since been fixed. The owner has settled their questions, and README.md gives the rules.
