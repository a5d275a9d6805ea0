# Notes

## Rules that must always hold
1. Paging through a search shows me every matching document once, and nothing else.
2. My view holds still. No later commit, even my own, changes its documents, or its hits, their order, their scores, their excerpts or their `html`. A token gives me exactly the view and search that it was kept with, on any connection, or else a refusal.
3. A phrase matches only where its words follow one another in one field.
4. A word is found in any of the spellings that README.md lists, and every highlight marks the exact characters of a whole matched word in the text that I sent.
5. My transaction is saved whole or not at all, and once it's confirmed, it survives a crash.
6. A rare word counts for more than a common one, by the frequencies in my view.
7. The order of my query's terms changes no score, no hit's place and no excerpt, and ties go to the earlier document or passage.
8. After every commit, the index agrees with the documents: their ids, their words' places and frequencies, and their total length.
9. An upgrade loses and changes no document, wherever it's interrupted. Afterwards, every answer is the one that I'd get had I made the same commits to this build.
10. A token works for as long as it was promised to, unless it's released or the server restarts. Once it has ended, it holds no memory.
11. An excerpt's `html` is safe to put in my page. Whatever a document says is shown as text, and the only tags are its highlights' `<mark>` and `</mark>`.
12. No commit, of any size, ends a connection, costs a reader its view, or stops the server answering. If memory is too short for it, it gets `ERR full` and saves nothing.
13. Deleting doesn't lock out writers. A server that had room to spare still takes my PUT afterwards, once its old views and tokens have ended. The two exceptions are a server that was within a few percent of full, and one DELETE of a huge document.
14. I can empty a full server that has no old view.

## Other rules
**Words**
- Compatible forms of a letter or digit match, so `ﬁn` is `fin` and `Straße` is `STRASSE`. There's no stemming, and there are no stop words.
- Text is split into words before they're compared, so forms that split differently don't match, apart from those that README.md lists.
- A dot (U+0307) straight above any form of `i` is ignored, even on `ı` or `İ`, or with another accent below. A dot above another accent counts.
- In Chinese, Japanese, Thai, Lao, Khmer and Burmese, each character counts as a word, with its marks.
- Punctuation only separates words, so a phrase matches across a comma or a full stop.
- Field names and ids aren't searched.

**Queries**
- A term that splits into several words, such as `e-mail` or `東京`, is a phrase even without quotes.
- A term with no words, such as `&` or a lone `-`, is ignored. A query with nothing left to seek is refused, and so is one that only excludes.
- A `+` or `-` counts only as a term's very first character, so even an invisible one before it makes it punctuation.
- A term that's repeated counts once. Curly double quotes work as straight ones do.

**Excerpts**
- A phrase that's longer than an excerpt is cut between words, and still counts at its full weight.
- In `html`, an excerpt gets its `…` even if all that was cut is whitespace or punctuation.

**Transactions and views**
- Transactions never conflict, and the later commit of an id wins. A replaced document counts as newly put when ties are broken.
- COMMIT ends the transaction even if it's refused. An empty commit still makes a new version.
- A document that a transaction puts, and then replaces or deletes, counts toward its limit on words removed.
- An upgrade keeps a document even if it now has more words than a transaction may add. Deleting or replacing it counts as removing 250,000.
- A document with a repeated field name, or half a surrogate pair, is refused.
- OPEN, CLOSE and a refused SEARCH each end the connection's search. A page past the end is empty.
- A PAGE that got `ERR interrupted` or `ERR full` can be asked for again.
- After the disk fails to sync, commits get `ERR not_saved` until it works again, while reading goes on.

**Memory**
- A commit that's large, or that comes when memory is short, waits for the others to be saved.
- Any request that needs more memory than is left gets `ERR full`, while small reads go on. If there's no room even to receive a line or to send its reply, the connection is closed.

**Tokens**
- A token is matched exactly, so in capitals or with more words after it, it isn't live. A bare RELEASE gets `OK`.
- A RESUME that isn't UTF-8, or a KEPT with anything after it, isn't a command, and closes the connection.
- `seconds` is written in digits alone, so `+5` is refused and `005` is 5.
- KEEP gives `ERR bad_keep` before `ERR no_view`, and that before `ERR full`.
