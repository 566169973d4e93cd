# Notes

## Open questions about the spec

1. **Do an agency's terms replace the carrying paper's, or add to them?** Here they add. An excerpt
   needs both, and the stricter wins, since a paper that withdraws has to stop being a source.
2. **Whose is a shared passage that nobody credits?** Here it's the first publisher's. If that one
   withdraws, a later copy is no replacement. If several printed it at the same moment, or copies
   credit different agencies, all of them have to permit it.
3. **Does an agency's allowance start again in each paper?** Here it doesn't. The agency's words
   count against its original, whichever copy shows them.
4. **Do two passes for the same words count twice?** Here they do.
5. **How long is a shared passage?** Here, ten or more words in a row, however far apart the
   articles were published. So a stock phrase of that length belongs to whoever had it first.

## Rules that must always hold

1. Nothing of mine is shown unless my agreement allows it now: not before my delay is over, not
   after my display period, and not once I have withdrawn.
2. All live excerpts from my article together stay within its word allowance.
3. A passage credited to my agency follows my terms, whichever paper carried it.
4. An excerpt has my exact characters, with every vowel mark and spelling as I printed it.
5. When an agreement narrows or ends, my pass keeps as many of its words as any permitted source
   can give, and never turns into other words.
6. Only I, or the aggregator's admin, can change my agreement.
