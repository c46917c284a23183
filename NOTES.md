# Notes

## Rules that must always hold
1. After any edits, my tokens and their positions are those of a full scan, provided that my equal states scan alike.
2. Applying the reported changes to my old tokens, one by one in order or all at once, gives the new ones.
3. Either all of a call's edits are made, or it's refused and nothing changes. It's refused for an invalid edit, for two that overlap, or for a scanner that doesn't advance in the finished text, and for nothing else.
4. My text is exactly what my edits made it, and every byte of it is in exactly one token.
5. My scanner can't learn anything about the text, even where it ends or whether a line starts, without that being recorded. It never sees a partly edited text.
6. My scanner is rerun only from the earliest token that looked at the next edit, among those from the last rescan's stop on, and only as far as the first old boundary beyond the edit that it reaches in an equal state. The boundary at an edit's end is beyond it, unless the old token there asked whether it started a line, before it had consumed anything, and the answer is now different. A rescan that reaches the following edit's start, even exactly, has to get beyond that one too.
7. A token whose text was edited is reported, even if its value and position are the same.
8. Passing the undo list straight back is never refused, and restores my text and tokens.
9. In every build, the cost of a call, and of applying its changes at once, never multiplies the number of edits by the size of the text.
10. My scanner is told that it's at the start of a line exactly at the start of the text and right after a line feed. That goes by all that it has consumed, even past a marked end. Asking consumes nothing, looks at nothing ahead, and takes no longer in a long line or token.
11. If my scanner never asks that, where lines start makes no difference to its tokens, changes or rescans.

## Other rules
- A state that holds a Map, a Set or a float is accepted, and making equal states scan alike is my job.
- The position in a `Stalled` from an edit is in the text as it would have been after all of the call's edits.
- A range that's invalid in several ways is reported as reversed first, then as outside the text.
- An edit that leaves the text as it was is still an edit, and reports any token that it reaches into.
- An edit's ends have to be between characters, but may split a CR LF or a grapheme.
- In the screenplay demo, capital and small letters are Unicode's categories Lu and Ll. So ª and Ⅷ are neither, and `Mª JOSÉ` starts a speech.
