# Reviews

## 2027-01-06
**Tried on the built server:** odd queries, ids, JSON and offsets; characters against their other cases and normal forms; pipelined and half-closed connections; the largest documents and pages; 500 searches at once; a shutdown while busy; a second server on the same data; damaged data; and each kind of request, and a restart, with memory full. No wrong ranking, page, phrase or highlight turned up.

**Bugs, all fixed**
1. With memory nearly full, a large SEARCH, PAGE, GET, PUT or transaction of DELETEs reset the connection, which lost its view. It should get `ERR full`.
2. A 64-word phrase over one 500 KB document took 240 MB, and could end sessions in the same way.
3. Replies to pipelined requests waited for the last of them, so a saved COMMIT could go unconfirmed for 30 s.

**For the owner to decide**
- **Spellings.** `CO2` doesn't find `CO₂`, and `CO₂` finds `Acme Co`. `istanbul` doesn't find `İstanbul`. A word isn't found if the text has a soft hyphen or a variation selector in it, or a Kangxi radical in place of its look-alike, as text from PDFs may. Folding these needs every document to be put again, and joining `²` to its word would hide words that have a footnote.
- **Changed word rules.** A build that counts `_` as a letter started on older data with no warning. `red_fox` then missed the document that has it, and `fox` found it with no excerpt. The alternative is to save the rules' version, and refuse to start or index again.
- **No quota on work.** Behind 300 slow searches, another client's search for a common word took 28 s in place of 0.1 s. Small requests and commits weren't delayed. The alternative is a limit for each address, which would also hold back an app that serves many users.
- **Views never expire.** With memory full and one view open, writers still got `ERR full` after every document was deleted, until that view closed. The alternative is a greatest age for a view, which would cut off slow readers.
- **A view ends with its connection.** That can still happen through a lack of memory: with a limit of 192 MB and 30 PUTs of 750 KB at once, two connections were dropped while their lines were read, in one run of thirteen. The alternative is a view that a client can resume by a token.
- **No sign-in.** Anyone who can reach the port can read or delete everything.
- **A data file that's cut short after a crash** is taken for an unfinished write. The store logs a line, and starts without the commits that were cut off. It refuses to start if a bit is changed, or the file is emptied.

The owner has since settled all of these, and README.md gives the rules and limits.
