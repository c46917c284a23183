# Notes

## Rules that must always hold
1. After any edits, my tokens and their positions are those of a full scan, provided that my equal states scan alike.
2. Applying the reported changes to my old tokens, one by one in order or all at once, gives the new ones.
3. Either all of a call's edits are made, or it's refused and nothing changes. It's refused for an invalid edit, for two that overlap, or for a scanner that doesn't advance in the finished text, and for nothing else.
4. My text is exactly what my edits made it, and every byte of it is in exactly one token.
5. My scanner never sees a partly edited text, and can't learn anything about the text without that being recorded, even where it ends or whether a line starts. A line starts exactly at the start of the text and right after a line feed, going by all that the scanner has consumed, even past a marked end. Asking that consumes nothing and looks at nothing ahead. If my scanner never asks, where lines start makes no difference to its tokens, changes or rescans.
6. My scanner is rerun only from the earliest token that looked at the next edit, among those from the last rescan's stop on, and only as far as the first old boundary beyond the edit that it reaches in an equal state. The boundary at an edit's end is beyond it, unless the old token there asked whether it started a line, before it had consumed anything, and the answer is now different. A rescan that reaches the following edit's start, even exactly, has to get beyond that one too.
7. A token that an edit reaches into is reported, even if its value and position are the same, and even if the edit leaves the text as it was.
8. Passing the undo list straight back is never refused, and restores my text and tokens.
9. In every build, the cost of a call, and of applying its changes at once, never multiplies the number of edits by the size of the text. Asking whether a line starts takes no longer in a long line or token.

## Other rules
- The position in a `Stalled` from `replace` is in the text as it would have been after the edit.
- A range that's invalid in several ways is reported as reversed first, then as outside the text.
- An edit's ends have to be between characters, but may split a CR LF or a grapheme.
- In the screenplay demo, capital and small letters are Unicode's categories Lu and Ll. So ª and Ⅷ are neither, and `Mª JOSÉ` starts a speech.
