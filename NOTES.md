# Notes

## Open questions
SPEC.md is a short brief, so these were decided without the owner.
- **Should a view outlive its connection?** Here a session is one connection, with one view at a time. A client that reconnects opens a new view, and starts its paging again.
- **Is a phrase required just by being quoted?** Here it isn't. `"red fox" den` finds either, and `+"red fox" den` insists on the phrase.
- **What is a "character" in a highlight?** Here it's a Unicode code point, and not a byte or a UTF-16 unit.
- **Who may read and write?** Here anyone who can reach the port, since the brief has no accounts.

## Rules that must always hold
1. Paging through a search shows me every matching document once, and nothing else.
2. Nothing that's committed after I open my view changes my hits, their order, their scores or their excerpts.
3. A phrase matches only where its words follow one another in one field.
4. Every highlight marks the exact characters of a matched word in the text that I sent.
5. My transaction is saved whole or not at all, and once it's confirmed, it survives a crash.
6. A rare word counts for more than a common one, by the frequencies in my view.
