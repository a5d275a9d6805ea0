# Stable text search sessions

This is a full-text search server whose results hold still while you page through them. Search results that reshuffle between pages make people miss things, so here each reader searches a view of the documents as they stood at one moment. Its rankings, phrase matches and excerpts stay the same, whatever writers commit meanwhile. A reader can also keep a search under a token, for another connection to resume.

## Running it
Build the server and start it. It listens for TCP connections, and saves its documents in the folder `data`.

    stet build
    tmp/main --listen 127.0.0.1:7700 --data data

There's no sign-in, encryption or quota, so listen only where every client is trusted. One client's slow searches can delay another's by nearly 30 seconds.

While the server is up, run this in bash. It saves three documents, opens a view, searches it and asks for the first hit.

```bash
exec 3<> /dev/tcp/127.0.0.1/7700
cat >&3 <<'END'
BEGIN
PUT fox {"title":"Foxes","body":"The red fox hunts in deep snow."}
PUT hare {"title":"Hares","body":"Snow hides the hare."}
PUT wolf {"title":"Wolves","body":"A wolf walks in deep snow."}
COMMIT
OPEN
SEARCH +snow "red fox" -wolf
PAGE 0 1
END
head -n 8 <&3
```

The last two replies are:

    OK {"total":2}
    OK {"total":2,"hits":[{"id":"fox","score":1.9367301584140941,"excerpt":{"field":"body","start":0,"end":31,"text":"The red fox hunts in deep snow.","highlights":[{"start":4,"end":7},{"start":8,"end":11},{"start":26,"end":30}]}}],"next":1}

## The protocol
A request is one line of UTF-8, and so is its reply: `OK`, `OK` and some JSON, or `ERR code explanation`. src/refusal.stet lists the codes. You can send requests without waiting for their replies, but read those as they come: the server waits while the network's buffers are full of them, and closes the connection after a minute of that. A line that isn't a command, or is too long, closes the connection.

| Request | What it does | Reply |
|-|-|-|
| `BEGIN` | Starts a transaction | |
| `PUT id {"field":"text",…}` | Adds or replaces a document, at the commit | |
| `DELETE id` | Removes a document if it's there, at the commit | |
| `COMMIT` | Saves the whole transaction, and replies once it's on disk | `version`, `documents` |
| `ABORT` | Discards the transaction, as disconnecting does | |
| `OPEN` | Opens a view of the latest commit, in place of any earlier view | `version`, `documents` |
| `SEARCH query` | Ranks the view's documents, in place of any earlier search | `total` |
| `PAGE offset size` | Shows the search's hits. Start at 0, and follow `next` until it's absent | `total`, `hits`, `next` |
| `PAGE offset size html` | The same, and each excerpt also has `html` | `total`, `hits`, `next` |
| `GET id` | Shows a document as the view has it | its fields |
| `CLOSE` | Closes the view, as disconnecting does | |
| `KEEP seconds` | Keeps the view and any search as they are now, under a new token | `token`, `version`, `documents` |
| `RESUME token` | Gives this connection that view and search, in place of its own | `version`, `documents`, and `total` if a search was kept |
| `RELEASE token` | Ends the token, if it's live | |
| `KEPT` | Lists the first 100 live tokens, by lowest version and then by which was kept earlier | `total`, and `tokens` with `token`, `version` and `seconds_left` |

Any `ERR` during a transaction spoils it, and its COMMIT then saves nothing. If a COMMIT gets `ERR maybe_saved` or no reply, it was saved either whole or not at all.

A view that isn't kept ends with its connection, and has no greatest age. Any view keeps replaced and deleted documents in memory, so one old view can leave writers with `ERR full`, even to delete.

If something else cuts a data file short after a crash, the commits that were cut off are lost. The server logs a line, and starts without them.

**Queries.** A term is a `word` or a `"quoted phrase"`. `+` before it requires it, and `-` excludes it. Without either it's optional, even if it's quoted. A document matches if it has every required term, no excluded one, and at least one term that isn't excluded. Only the ASCII `-` excludes. It counts straight after a closing quote too, so `"Star Wars"-themed` excludes `themed`.

**Words.** A word is a run of letters and digits, and its case is ignored. These rules are the same in documents and queries.
- A soft hyphen (U+00AD), a zero-width joiner (U+200D), a word joiner (U+2060) or a variation selector (U+FE00 to U+FE0F, U+E0100 to U+E01EF) belongs to the word that it follows, if any, and is ignored when words are compared. Highlights cover it, and offsets count it.
- The subscripts `₀` to `₉` count as the digits, so `CO2` finds `CO₂`.
- A Kangxi radical (U+2F00 to U+2FD5) counts as its compatible form, so `金魚` finds `⾦魚`.
- `i`, `I`, `ı` and `İ` all match, also where the dot is written as U+0307. Other accents count.
- Superscript digits such as `²` may be footnote marks, so they only separate words. So do symbols such as `™` and `㎏`, the zero-width space and the zero-width non-joiner. Thai `ำ` doesn't match its two parts.
- A superscript letter such as `ᵃ` is part of its word. No other look-alikes are folded.

**Ranking** is by BM25, with the view's word frequencies and document lengths. A phrase weighs as much as its words together. Documents whose terms add the same amounts get exactly the same score, whatever the order of the query, and ties go to the one that was put earlier.

**An excerpt** is up to 200 characters of one field, around the passage whose different terms weigh most. Its `start` and `end`, and those of its highlights, count Unicode code points from the beginning of that field's text. `end` is exclusive. It may be cut at any punctuation, even in `can't` or `2.5`.

**An excerpt's `html`** is the excerpt as one line, to put straight into a page as an element's content: `… The red <mark>fox</mark> hunts …`. Each PAGE chooses whether to have it, and the rest of the reply is the same either way. Anything else after the size, even `HTML`, gets `ERR bad_page`.
- Each highlight is between its own `<mark>` and `</mark>`, even where two touch.
- The document's `&`, `<`, `>`, `"` and `'` become `&amp;`, `&lt;`, `&gt;`, `&quot;` and `&#39;`, so any markup in it is shown as text. Only `html` is escaped, so a front end still has to escape the `id`, `field` or `text` if it shows them.
- Characters that change the direction of text are kept, so put it in a `<bdi>` element.
- Each run of spaces, tabs, carriage returns and line feeds becomes one space, or nothing at either end of the excerpt. A no-break space stays.
- `…` and a space come first if the excerpt starts after its field does. A space and `…` come last if it ends before its field does.

## Limits
| What | Limit |
|-|-|
| A line | 1 MiB, and a minute to arrive |
| An id, which has no whitespace, or a field's name | 1,024 bytes |
| A transaction | 10,000 edits, 16 MiB, 250,000 words added and 250,000 removed |
| A query | 64 words and 4,096 bytes |
| A page | 100 hits |
| The work for one search or page | 30 seconds, and then `ERR interrupted` |
| A silent connection | 30 minutes |
| A token's `seconds` | 1 to 86,400 |
| Live tokens | 10,000 |

The index is kept in memory, up to the limit in `STET_MEMORY`. On four cores, 100,000 documents of 150 words took 500 MB, 77 s to index and 6 s to load again. A search for a word that's in nearly all of them took 25 ms, and a page of 100 hits took 3 ms.

## Paging on other connections
A front end with a pool of connections sends this for page 1, and puts the token from the last reply in its link to page 2:

    OPEN
    SEARCH snow
    PAGE 0 10 html
    KEEP 600
    CLOSE

For page 2, it sends this on any connection:

    RESUME 5f0c1d7e9a3b48c2b6e4d08f7a1c3e95
    PAGE 10 10 html
    CLOSE

CLOSE stops an idle connection from holding the view after its token has ended. If the token isn't live, RESUME gets `ERR gone`, and the front end starts again from page 1. Unlike other refusals, a refused RESUME leaves the connection with no view and no search, so the PAGE behind it can't show the last reader's hits.

A token is 32 hex digits, drawn at random. Any number of connections may resume it at once, and what it holds never changes. It ends when its `seconds` have passed since its KEEP or its latest RESUME, when it's released, or at a restart. Setting the machine's clock has no effect. A connection that has the view then still has it, and the memory that only the token held is free within five seconds.

KEEP gets `ERR full` if there are 10,000 live tokens, or if memory is too short for a PUT. No token is ended to make room, so use KEPT to see what's holding old data. RESUME, RELEASE and KEPT go on when memory is short.

**Memory.** A kept search takes 16 bytes for each hit, so 1.6 MB for 100,000 hits, plus its query's words and up to 200 bytes for the token. Tokens share it only if they come from one SEARCH request. Keeping a view copies no documents, but the view holds the old parts of the index that later commits change, which is typically 1.5 KB for each different word of a document that's put or deleted. With 20,000 documents of 100 words, a thousand kept views that were each one PUT apart took 340 MB, and commits and searches were about as fast as with none.

## When you get `ERR full`
`ERR full` usually means that the server is short of memory. Nothing of a refused commit is saved, and readers keep their views. Try these, in order:
1. **Check the disk,** since a commit also gets `ERR full` when that has no room.
2. **End old views and tokens,** which keep replaced and deleted documents in memory. KEPT lists the oldest tokens first, and RELEASE ends one. Have idle readers send CLOSE or disconnect.
3. **Send smaller transactions.** A commit needs memory of its own, even if it only deletes, so a smaller one may fit.
4. **Delete documents in small commits,** of 100 or fewer, and make them smaller whenever one is refused. With no old view or token, you can empty a full server in this way.
5. **Restart the server,** with a higher `STET_MEMORY` if you can. Much of what deleting frees goes on counting as in use until a restart. A restart ends every view and token.

### The figures
Each percentage is of `STET_MEMORY`. src/room.stet gives the reason for each one.
- PUT and KEEP get `ERR full` once 70% is in use.
- After deleting, they may go on to just under 75%, until PUTs have used the room that there was before, and as much as was deleted.
- Once 75% is in use, a transaction is held to 100 edits.
- A commit goes ahead if it would keep memory within 73%, or 75% if it removes and replaces nothing. It needs memory because it copies each part of the index that it changes, so deleting 100 scattered documents of 100 words takes about 10 MB.
- If no view or token is older than the latest commit, a commit that needs at most 11% may take memory to 86% while it's saved. So may one DELETE of a document with up to twice the average number of different words.

A server that had room for a PUT still has it after deleting, once its old views and tokens have ended. There are two exceptions. A server that was within a few percent of full can be left with no room, and so can one that deletes a single document that needs more than the 11%.

## Upgrades
The data records which word rules it was indexed by. If those aren't this build's, the server logs that it's indexing the documents again, and does so before it listens. Ids, text, the order of ties and `version` stay as they were. If it's killed meanwhile, the next start carries on. If memory or the disk runs out, it logs why and exits with a failure, and no document is lost.

For the 100,000 documents above, that start took 34 s when one in a hundred had different words, and 137 s when all of them did. It needed about as much memory as serving them, and the next start took 5 s. Leave room on the disk for about two more copies of the data.

The rules are named by a hash of src/words.stet and the version of Unicode, so there's no number to remember to raise. Any edit of that file counts, even of a comment, but only documents whose words differ are rewritten.

A build from before the rules were recorded won't start on upgraded data, so copy the folder first if you may want to go back.

## What is proved
The compiler proves these for every input.
- **The index.** It starts out agreeing with the documents, and every commit keeps it so. Each id leads to one document, each word is listed at exactly its fields and positions, and the words' frequencies and the total length are right.
- **Upgrades.** No step of indexing again loses a document, or changes its id, its text, its place in ties or `version`. No client is served until that work is finished, and the index then agrees with the documents by this build's word rules, however often it was interrupted.
- **Paging.** A search's hits are the ids of exactly the view's matching documents, once each. No hit comes before one with a higher score. Each page has the next of those ids, and says where the rest begin.
- **Phrases.** A document has a phrase exactly when its words follow one another in the text of one field.
- **Highlights.** Every hit has an excerpt, copied exactly from one field of its document. It cuts no word in two, and is over 200 characters only if it's a single word. Its highlights are exactly the words in it that belong to a whole match, once each and in order, and there's at least one. Each covers a whole word, and never the `ox` of `fox`.
- **HTML.** Whatever a document says, a browser reads its `html` as just text and `mark` tags with no attributes, two for each highlight. A page's excerpts have `html` exactly if it was asked for, and nothing else in the page depends on that.
- **Views.** Only OPEN, RESUME and CLOSE change a connection's view, and its search is always of that view. A refused RESUME leaves no view or search, and no other refused request changes the view.
- **Tokens.** KEEP stores the connection's view and search under a token, and RESUME gives a connection exactly what its token holds, which never changes. While the server runs, a token works until its seconds have passed since it was kept or last resumed, unless a RELEASE names it first. Once its time is up, it can't be resumed or renewed. There are never over 10,000, and none is ended to make room.
- **Transactions.** Each accepted edit joins the transaction, only COMMIT saves it, and a transaction in which a request was refused can't be saved. Applying it leaves each id as its last edit says, and changes no other document. No COMMIT gets `OK` before its edits have been applied.
- **Replies.** A reply that's been written is sent before the connection's next request runs.

The compiler also checks that the code that searches and pages can read only the snapshot that it was given, and that no request but OPEN and COMMIT reaches the store.

### What the proofs suppose
- They're about the answers that are given, and don't promise that a request gets one.
- They rely on the store library's promises: its tables work as it says, the snapshot behind a view never changes, and a commit or a step of an upgrade is saved whole or not at all, and then survives a crash.
- For upgrades, they suppose that another build's tables agree with one another, and that builds whose word rules have the same name split words alike.

Two rules are checked on every commit instead. There are as many documents as ids, and no word's key has a line break, which would keep it from being removed. That no token is given twice rests on its 128 random bits.

## What is only tested
Tests check the following, and no proof covers them.
- **Requests.** A valid request gets an answer, which is written straight away. No panic or lack of memory ends a connection or stops the server. A line is read as the right command, its arguments are passed on, and the reply is written as JSON.
- **Words and queries.** The right characters count as letters, and the right spellings as the same word. A query's text is read as the right terms.
- **Scores.** Each score is right, so a rare word counts for more, and a phrase counts for each time that it's there. Equal matches get equal scores in any order of the query, and a tie goes to the earlier PUT.
- **Excerpts.** The excerpt is the best one, and the earliest of those.
- **HTML.** The marks are in the right places and pair up, the text reads as the excerpt does, and the whitespace and the `…` are as described above.
- **Views.** OPEN gives the latest commit, the store's snapshot of it never changes, and GET shows the view's document.
- **Tokens.** KEEP replies with the token that it stored, RELEASE ends it, and KEPT shows the live ones. The clock is read rightly, and an ended token's memory is freed.
- **Transactions.** A COMMIT that gets `OK` was saved, and survives a crash. One that gets any refusal but `ERR maybe_saved` wasn't saved.
- **Upgrades.** The work comes to an end and is logged, and a start changes nothing else. src/words.stet takes no rule from another of the project's files.
- **Memory.** All that's said above about memory is only tested, since what a commit needs is estimated from measurements of the store.

### How it's tested
Run `stet prove --thorough` for the proofs, and `stet test --thorough --scripts` for the tests.

Matches, scores, order, excerpts and their `html` are compared with a slow model on generated documents. It draws scripts with and without spaces, line breaks and markup, quoted and unquoted phrases, and words and phrases that are longer than an excerpt. Commits are tried under simulated crashes, power failures, failed syncs and full disks, and PUT, SEARCH and PAGE are each interrupted. The scripts in test/ page through the built server while other clients rewrite it, send it the largest requests, try each kind of request with its memory full, and run a search into its time limit.

The table of tokens is compared with a plain list on generated steps. Tokens are tried across restarts, changes of the clock and a failing disk, and by several connections at once. The scripts page by tokens while a writer works, keep 10,000, and fill the memory around a token before it's released or runs out.

With memory short, the scripts draw commits of every size from several writers at once, with eight shapes of document, under views and tokens. They check that everyone carries on, that a PUT works afterwards, and that a full server can be emptied. Others commit transactions that are at every limit at once.

Upgrades are compared with a new server that's given the same commits, on generated data and on folders that the earlier build wrote. They're tried under the same faults as commits, and with too little memory. slow/upgrade.py, which the gate doesn't run, kills and finishes one of 100,000 documents.
