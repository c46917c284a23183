# How the proofs fit together
This page is for someone who changes the package. The main README.md says what's proved.

Each claim is on the function that it describes. This folder has the terms that the claims are written in, and the lemmas about them. found/ has searches that `stet prove` saved.

## Four words for a token
| Word | What it says of a token |
|-|-|
| Fresh | The scanner returns it there. |
| Current | The scanner could return nothing else there. A document is *up to date* if all its tokens are current. |
| Carried over | It's an old token, in an equal state and with the same text in view. What it was told about the start of a line is still true. |
| Accounted for | It's fresh or carried over. |

## The argument
Steps 1 and 2 reduce matching a full scan to accounting for every token, and steps 3 to 7 account for them.

| Step | What it shows | Where | Start at |
|-|-|-|-|
| 1 | A scanner's answer depends only on its state and on what its cursor recorded. | ../cursor.stet, ../scripted.stet | `depends_only_on_what_it_saw` |
| 2 | So a fresh token is current, and so is one that's carried over from a current one. A call that accounts for every token keeps a document up to date, and it then matches a full scan. | full_scan.stet | `stays_up_to_date` |
| 3 | The right edits are accepted, and they make the right text and undo list. | edited_text.stet | `undoes` |
| 4 | The text between the edits has only moved. | splices.stet | `sees_no_edit` |
| 5 | A rescan's tokens are fresh, and it stops at the first old boundary beyond its edits that starts alike. | one_rescan.stet | `could_rejoin` |
| 6 | The old tokens before, between and after the rescans saw no edit, so they're carried over. | all_rescans.stet | `are_kept_carried_over` |
| 7 | Once the rescans are put in place, every token is accounted for. | committing.stet | `is_committed` |
| 8 | A plain scan of the finished text passes each rescan's start, so it stalls where the call does. | stalls.stet | `ending` |
| 9 | The reported changes lead from the old tokens to the new ones. | changes.stet | `is_change_between` |
| 10 | These add up to the laws about any series of calls, and about undoing one. | ../proved.stet | `edits_match_full_scan` |

`replace` has only one edit and one rescan. So it doesn't need steps 4 and 6, and its step 7 is the single lemma `rejoined_are_carried_over`.
