# Notes

## Open questions about the spec
- **Should a state that holds a Map, a Set or a float be refused?** It's accepted, since the spec asks only for equality. But `==` ignores a Set's order, so a scanner that reads that order keeps stale tokens, and relex can't tell. Requiring `State: Key` would refuse those types when the program is compiled, along with honest uses, such as a Set of declared names.
- **Is a token "changed" if its text was edited, but its value and position weren't?** Taken as yes, since a checker that skipped it would miss the edit. A token that an edit reaches into is always reported.
- **Is the boundary exactly at an edit's end "beyond the edit"?** Taken as yes. The cursor reads only forwards, so no token from there on saw the edit.

## Rules that must always hold
1. After any edits, my tokens and their positions are those of a full scan, provided that my equal states scan alike.
2. Applying the reported change to my old tokens, and shifting the later ones, gives the new ones.
3. An invalid edit, or a scanner that doesn't advance, is refused and changes nothing. No other edit is refused.
4. My text is exactly what my edits made it, and every byte of it is in exactly one token.
5. My scanner can't learn anything about the text, even where it ends, without that being recorded.
6. My scanner is rerun only from the earliest token that looked at the edit, and only as far as the first old boundary beyond the edit that it reaches in an equal state.

## Other rules
- The position in a `Stalled` from `replace` is in the text as it would have been after the edit.
- A range that's invalid in several ways is reported as reversed first, then as outside the text.
- An edit that leaves the text as it was is still an edit, and reports any token that it reaches into.
- An edit's ends have to be between characters, but may split a CR LF or a grapheme.
