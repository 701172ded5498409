# Notes

## Rules that must always hold
1. Messages are shown in time order.
2. Each distinct message is counted once: none is lost, and no copy is counted again. Two replies with different ids in one ticket, and no parent in common, are distinct, whether or not their parents are in the export.
3. A customer's message is red exactly when it has no answer, stated or guessed, and isn't a sign-off. `--open` lists exactly those messages, each once.
4. Only an agent's message counts as an answer, and never an internal note or an automatic reply. A guessed answer is always later on the line, in the same chat and within 30 minutes.
5. No fold holds an unanswered message, a sign-off, a slow answer or the message that waited for it, however old they are.
6. If the arcs can be split between the two sides without crossings, they are.
7. An arc is drawn higher than every arc that it encloses on its side.
8. `--chat` never turns a message red, never clears one that has no row in a named channel, and never changes the order.
9. A channel's name that isn't blank, copied from its cell to `--chat`, always names that channel.
10. `--fold-before` never folds a message dated at or after its time that would be in sight without it, and never changes a message's number or a line of `--open`.
11. Every row of the list shows in full each of its tickets' names that has 40 letters or fewer.
12. No text in the picture changes the order in which another is shown. So names with only Arabic digits, such as the tickets ١٢ and ٣٤, go from left to right.

## Other rules

### Reading the export
- In every cell, a run of whitespace is one space, and is dropped at the ends. Column names and roles may be in any case, but ids, senders and texts are compared exactly.
- An export is refused if its header repeats a column that's read, or if it has any bad row, since skipping that could hide a question. If one id names two different messages, the refusal gives both lines.
- In telling copies from repeated words, rows with no ticket count as being in one ticket.
- A reply to an id that's missing gets a warning and no arc. One that's dated before its parent gets a warning and an arc. A reply to itself or its own copy is ignored.
- Times are read and compared to the nanosecond, leap seconds included. A guess's 30 minutes and a slow answer's 24 hours go by the clock in UTC, so a leap second adds nothing to them.
- Among messages of the same instant, a reply comes after what it replies to. Otherwise they keep the export's order: next comes the first that isn't waiting for a parent. If replies form a loop, one of them has to go before its parent.

### Live chat
- For a guess, a `reply_to` is blank if it has no id, so one that names a missing message, or its own, isn't. If it has several, in any of its copies, it's enough that one names a customer's message in between.
- A sign-off's words are in ASCII letters, with only a space inside "thank you".
- A `--chat` name that no row has gets just one warning, however often it's given and however it's spaced. A blank name names no channel and gets that warning, so an export with no `channel` column can't be read as chat.
- `--chat` takes the next argument as its name even if that starts with a dash, by rule 9. So `--chat --open` warns that no row has the channel `--open`.

### Folds
- A newer message is routine if it replies or is replied to, by a stated reply or a guessed answer, and each of those replies comes within three places, and neither touches nor skips a note or an unanswered message. But it isn't if it's the first or the last, or if its tickets or channels differ from those of the one before it.
- A reply may touch or skip a sign-off, a slow answer or the message that waited for it, so those don't keep their neighbors out of a fold.
- Old messages count in deciding whether a newer one is routine, so a newer reply to a folded note stays in sight.

### The picture
- The line's stops are evenly spaced, whatever the time between them.
- Sides are chosen after folding. An agent's arc goes above the line and anyone else's below, unless it could cross another.
- The legend explains a guessed arc only if one is drawn.
- A ticket's name is shown in full beside its lane, up to 40 letters or more.
- Each row of the list, a fold's too, names its channels and then its tickets, in the order first seen among its own messages, and on as many lines as they need. A name's 40 letters are counted as a reader sees them. It's never split over lines, so the list gets wider if one name needs that.
- A right-to-left line lies against its column's left edge, and if it's cut, its ellipsis is on the left. A text's own direction marks work within it, but don't count as its first letter, and end with the line that they're on.

### What's printed and saved
- The warnings about `--chat` names come first, then those about missing columns, `ticket` before `text`, and then those about lines, in the order of the lines.
- `--open` leaves a blank ticket out of its list of tickets, and doesn't escape a `;` in a ticket's name. With nothing open, `--out` saves an empty file.
- `--out` refuses any file with the very same bytes as the export. So an export that comes by standard input is safe too, within the limit that README.md gives.
