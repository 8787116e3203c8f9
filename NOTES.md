# Notes

## Open questions
- **Where is the services' output mixed?** The spec may mean separate files that grow at the same time, or one file that they share. Both work. In a shared file every line has to be whole and begin with its source's tag, and a line with no known tag is not shipped.
- **Where does a private value end if its quote is never closed?** At the line that begins the next entry, by the source's rules. Otherwise one stray quote would blank the rest of the log. So the rules have to count each line of a multiline secret as a continuation.
- **What if the collector refuses a batch for good?** Nothing is ever dropped, so all shipping waits until it's accepted.

## Rules that must always hold
1. Lines from different sources never end up in one entry.
2. A named private field is masked, even when it was split across reads, pauses or restarts.
3. A saved position never passes a byte of an entry that the collector hasn't confirmed.
4. Every entry reaches the collector at least once, and in its source's order.
5. Folding never changes what was logged: only identical neighbors fold, and the count is exact.
