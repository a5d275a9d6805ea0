# Notes

## Open questions
- How much is "room to spare" in rule 19? A full server has to take commits of 100 DELETEs (rule 20), and the memory can't tell that from one that's nearly full. So with no old view, such commits aren't refused, and one can still use up the room of a server that's within a few percent of full.

## Rules that must always hold
1. Paging through a search shows me every matching document once, and nothing else.
2. Nothing that's committed after I open my view changes my hits, their order, their scores or their excerpts.
3. A phrase matches only where its words follow one another in one field.
4. Every highlight marks the exact characters of a matched word in the text that I sent.
5. My transaction is saved whole or not at all, and once it's confirmed, it survives a crash.
6. A rare word counts for more than a common one, by the frequencies in my view.
7. After every commit, the index agrees with the documents: their ids, their words' places and frequencies, and their total length.
8. A word is found, and highlighted whole in the text that I sent, in any of the spellings that README.md lists.
9. On older data, every answer is the one that I'd get had I made the same commits to this build.
10. An upgrade loses and changes no document, wherever it's interrupted.
11. A token gives me exactly the hits, order, scores, excerpts and documents that it was kept with, on any connection, or else a refusal. It never gives another view's or search's.
12. A token works for as long as it was promised to, unless it's released or the server restarts.
13. A token that has ended holds no memory.
14. An excerpt's `html` is safe to put in my page. Whatever a document says is shown as text, and the only tags are its highlights' `<mark>` and `</mark>`.
15. Asking for `html` changes nothing else in a reply, and a PAGE without it has none.
16. A hit's `html` is the same on any connection, for as long as its view is open or kept.
17. The order of my query's terms changes no score, no hit's place and no excerpt, and ties go to the earlier document or passage.
18. No commit, of any size, ends a connection, costs a reader its view, or stops the server answering. If memory is too short for it, it gets `ERR full` and saves nothing.
19. Deleting doesn't lock out writers. A server that had room to spare still takes my PUT afterwards, once its old views and tokens have ended.
20. I can empty a full server that has no old view.

## Other rules
**Words**
- Compatible forms of a letter or digit match, so `ﬁn` is `fin` and `Straße` is `STRASSE`. Accents count, so `cafe` doesn't find `café`. There's no stemming, and there are no stop words.
- Text is split into words before they're compared, so forms that split differently don't match, apart from those that README.md lists.
- A dot (U+0307) straight above any form of `i` is ignored, even on `ı` or `İ`, or with another accent below. A dot above another accent counts.
- In Chinese, Japanese, Thai, Lao, Khmer and Burmese, each character counts as a word, with its marks.
- Punctuation only separates words, so a phrase matches across a comma or a full stop.
- Field names and ids aren't searched.

**Queries**
- A term that splits into several words, such as `e-mail` or `東京`, is a phrase even without quotes.
- A term with no words, such as `&` or a lone `-`, is ignored. A query with nothing left to seek is refused, and so is one that only excludes.
- A `+` or `-` counts only as a term's very first character, so even an invisible one before it makes it punctuation.
- A term that's repeated counts once. Curly double quotes work as straight ones do.

**Excerpts**
- Of passages that weigh the same, the earliest is shown. A word of a phrase is highlighted only where the whole phrase matched.
- A phrase that's longer than an excerpt is cut between words, and still counts at its full weight. A matched word of over 200 characters is shown whole.
- In `html`, other whitespace and control characters, such as a form feed or U+2028, stay as they are. An excerpt gets its `…` even if all that was cut is whitespace or punctuation.

**Transactions and views**
- A transaction's edits apply in order. Transactions never conflict, and the later commit of an id wins. A replaced document counts as newly put when ties are broken.
- COMMIT ends the transaction even if it's refused. An empty commit still makes a new version.
- An upgrade keeps a document even if it now has more words than a transaction may add. Deleting or replacing it counts as removing 250,000.
- A document with a repeated field name, or half a surrogate pair, is refused.
- A view doesn't see its own connection's later commits either.
- OPEN, CLOSE and a refused SEARCH each end the current search, though not for a token that keeps it. A page past the end is empty.
- Except for a RESUME, `ERR interrupted` and `ERR full` leave the view as it was, and a PAGE that got either can be asked for again.
- After the disk fails to sync, commits get `ERR not_saved` until it works again, while reading goes on.
- A commit that's large, or that comes when memory is short, waits for the others to be saved.
- When memory is short, PUT gets `ERR full`, and so does any other request that needs more than is left. Small reads go on, and so does deleting, as far as README.md says. Past 75%, a transaction is held to 100 edits. If there's no room even to receive a line or to send its reply, the connection is closed.

**Tokens**
- A token is matched exactly, so in capitals or with more words after it, it isn't live. A bare RELEASE gets `OK`.
- A RESUME that isn't UTF-8, or a KEPT with anything after it, isn't a command, and closes the connection.
- `seconds` is written in digits alone, so `+5` is refused and `005` is 5.
- KEEP gives `ERR bad_keep` before `ERR no_view`, and that before `ERR full`.
- Only RESUME renews a token. PAGE, GET and SEARCH don't, and nor does a KEEP of the resumed view. Renewing doesn't change its place in KEPT.
