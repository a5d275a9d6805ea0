# Stable text search sessions

A full-text search server over TCP. Writers commit batches of documents in transactions. A reader opens a view, and its rankings, phrase matches and excerpts hold still for as long as it's open, whatever is committed meanwhile.

    stet build
    tmp/main --listen 127.0.0.1:7700 --data data

There's no sign-in or encryption, so listen only where every client is trusted.

## A session
Run this in bash, while the server is up:

```bash
exec 3<> /dev/tcp/127.0.0.1/7700
cat >&3 <<'END'
BEGIN
PUT fox {"title":"Foxes","body":"The red fox hunts in deep snow."}
PUT hare {"title":"Hares","body":"Snow hides the hare."}
PUT wolf {"title":"Wolves","body":"A wolf walks in deep snow."}
COMMIT
OPEN
SEARCH +snow "red fox" -wolf
PAGE 0 1
END
head -n 8 <&3
```

The last two replies are:

    OK {"total":2}
    OK {"total":2,"hits":[{"id":"fox","score":1.936730158414095,"excerpt":{"field":"body","start":0,"end":31,"text":"The red fox hunts in deep snow.","highlights":[{"start":4,"end":7},{"start":8,"end":11},{"start":26,"end":30}]}}],"next":1}

## The protocol
A request is one line of UTF-8, and so is its reply: `OK`, `OK` and some JSON, or `ERR code explanation`. src/refusal.stet lists the codes. You can send requests without waiting for their replies. A line that isn't a command, or is too long, closes the connection.

| Request | What it does | Reply |
|-|-|-|
| `BEGIN` | Starts a transaction | |
| `PUT id {"field":"text",…}` | Adds or replaces a document, at the commit | |
| `DELETE id` | Removes a document if it's there, at the commit | |
| `COMMIT` | Saves the whole transaction, and replies once it's on disk | `version`, `documents` |
| `ABORT` | Discards the transaction, as disconnecting does | |
| `OPEN` | Opens a view of the latest commit, in place of any earlier view | `version`, `documents` |
| `SEARCH query` | Ranks the view's documents, in place of any earlier search | `total` |
| `PAGE offset size` | Shows the search's hits. Start at 0, and follow `next` until it's absent | `total`, `hits`, `next` |
| `GET id` | Shows a document as the view has it | its fields |
| `CLOSE` | Closes the view, as disconnecting does | |

Any `ERR` during a transaction spoils it, and its COMMIT then saves nothing. If a COMMIT gets `ERR maybe_saved` or no reply, it was saved either whole or not at all.

**Queries.** A term is a `word` or a `"quoted phrase"`. `+` before it requires it, and `-` excludes it. A document matches if it has every required term, no excluded one, and at least one term that isn't excluded. A word is a run of letters and digits, and its case is ignored.

**Ranking** is by BM25, with the view's word frequencies and document lengths. A phrase weighs as much as its words together. Ties go to the document that was put earlier.

**An excerpt** is up to 200 characters of one field, around the passage whose different terms weigh most. Its `start` and `end`, and those of its highlights, count Unicode code points from the beginning of that field's text. `end` is exclusive.

| Limit | |
|-|-|
| A line | 1 MiB |
| An id, which has no whitespace, or a field's name | 1,024 bytes |
| A transaction | 10,000 edits, 16 MiB, 250,000 words added and 250,000 removed |
| A query | 64 words and 4,096 bytes |
| A page | 100 hits |
| The work for one search or page | 30 seconds, and then `ERR interrupted` |
| A silent connection | 30 minutes |

The index is kept in memory, up to the limit in `STET_MEMORY`. On four cores, 100,000 documents of 150 words took 500 MB, 77 s to index and 6 s to load again. A search for a word that's in nearly all of them took 25 ms, and a page of 100 hits took 3 ms.

## How sure it is
**Proved**
- A ranking never has a document twice, and sorting it neither loses a match nor adds one. Each page carries on where the last one ended, until all the hits have been given. Which documents match, their order, and turning a hit into its id are only tested.
- A document's words are listed at exactly their fields and positions. Given those lists, a phrase is found exactly where its words follow one another in one field. Storing and fetching the lists is only tested.
- An excerpt is its field's own text, and each highlight covers exactly one whole word in it that the query seeks. That the word is part of a whole phrase match, that no match goes unmarked, and that the excerpt is the best are only tested. So is which characters count as letters, and which spellings as the same word.

**Checked by the compiler:** the code that searches and pages can read only the snapshot that it was given. That the snapshot doesn't change is the store library's promise, and is tested here.

**Tested:** matches, scores, order and excerpts are compared with a slow model on generated documents. Commits are tried under simulated crashes, power failures and full disks. The scripts in test/ page through the built server while other clients rewrite it, send it the largest requests, and fill its memory.
