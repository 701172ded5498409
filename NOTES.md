# Notes

## Open questions about the spec
1. Should two names that have Arabic digits and no letters, such as the tickets ١٢ and ٣٤, keep their order in a row? A picture with no right-to-left letters or direction marks is meant to be left alone, but a browser would swap those two, against rule 16. For now that rule wins, and they go from left to right.

## Rules that must always hold
1. Messages are shown in time order.
2. Each distinct message is counted once: none is lost, and no copy is counted again.
3. A customer's message is highlighted exactly when it has no answer, stated or guessed, and isn't a sign-off. An internal note never counts as an answer.
4. An unanswered message is never folded away, and nor is a sign-off, however old it is.
5. If the arcs can be split between the two sides without crossings, they are.
6. An arc is drawn higher than every arc that it encloses on its side.
7. No fold holds a slow reply, or the customer's message that waited for it, however old they are.
8. Every row of the list shows in full each of its tickets' names that has 40 letters or fewer.
9. A guessed answer is always a later agent's message in the same chat, within 30 minutes, and never a note or an automatic reply.
10. `--chat` never turns a message red, never clears one that has no row in a named channel, and never changes the order.
11. `--open` lists exactly the messages that are red in the picture, each once.
12. `--fold-before` never folds a message dated at or after its time that would be in sight without it.
13. `--fold-before` never changes a message's number, or the lines that `--open` prints.
14. Two replies with different ids in one ticket, and no parent in common, are never counted as one message, whether or not their parents are in the export.
15. A channel's name that isn't blank, copied from its cell to `--chat`, always names that channel.
16. No text in the picture changes the order in which another is shown.

## Other rules
- Whitespace in a cell or a `--chat` name doesn't matter: each run of it is one space. Column names and roles may be in any case, but ids, senders and texts are compared exactly.
- Without a text, rows are copies only if they share an id, since two attachments can be sent at one instant.
- In telling copies from repeated words, rows with no ticket count as being in one ticket.
- An export in which one id names two different messages is refused, with both lines. So is a header that repeats a column that's read, and any bad row, since skipping it could hide a question.
- A reply to an id that's missing gets a warning and no arc. One that's dated before its parent gets a warning and an arc, but answers nothing. A reply to itself or its own copy is ignored.
- Among messages of the same instant, a reply comes after what it replies to. Otherwise they keep the export's order: next comes the first that isn't waiting for a parent. If replies form a loop, one of them has to go before its parent.
- Times are read to the nanosecond, leap seconds included, and shown in UTC. The line's stops are evenly spaced, whatever the time between them.
- A guess's 30 minutes go by the clock in UTC, to the nanosecond. A `reply_to` is blank if it has no id, so one that names a missing message, or its own, isn't. If it has several, in any of its copies, it's enough that one names a customer's message in between.
- A "thanks" that has a guessed answer is answered, and so isn't a sign-off. A sign-off's words are in ASCII letters, with only a space inside "thank you".
- A `--chat` name that no row has gets one warning, however often it's given and however it's spaced, before the warnings about lines. A blank name names no channel and gets that warning, so an export with no `channel` column can't be read as chat.
- `--chat` takes the next argument as its name even if that starts with a dash, by rule 15. So `--chat --open` warns that no row has the channel `--open`.
- With any `--chat`, the warnings about missing columns come after those about channels and before those about lines, `ticket` first.
- A fold is three or more routine messages in a row, which are all old or all newer. A message is old if it's dated before `--fold-before`'s time, to the nanosecond, and without that option none is. An old message is routine unless rule 4 or 7 keeps it in sight.
- A newer message is routine if it replies or is replied to, by a stated reply or a guessed answer, and each of those replies comes within three places, and neither touches nor skips a note or an unanswered message. But it isn't if it's the first or the last, or if its tickets or channels differ from those of the one before it. A sign-off isn't routine, but a reply may touch or skip it. Old messages count in all of this as they would without the option, so a reply to a folded note stays in sight.
- An agent's public reply to a customer's message, or to a copy of it, is slow if it's dated more than 24 hours later, even if another reply came sooner. The hours go by the clock in UTC, so a leap second adds nothing. Those two messages are never folded, but unlike a note, they don't keep their neighbors out of a fold.
- Sides are chosen after folding. Replies between the same two stops share one arc, which is drawn as an agent's if any of them is. It has dashes and dots if every agent's reply among them is a guess, and the legend explains that only if such an arc is drawn.
- An agent's arc goes above the line and anyone else's below, unless it could cross another.
- A ticket's name is shown in full beside its lane, up to 40 letters or more. Pointing at a longer one shows the rest.
- The list under the diagram shows an unanswered message in full, and cuts any other to one line.
- Each row of the list, a fold's too, names all of its channels and then all of its tickets, in the order first seen among its own messages, and on as many lines as they need. A name is cut after 40 letters, counted as a reader sees them, and pointing at it shows the rest. It's never split over lines, so the list gets wider if one name needs that. No text overlaps other text or leaves the page.
- A right-to-left line lies against its column's left edge, as any other does. If it's cut, its ellipsis is on the left. A text's own direction marks work within it, but don't count as its first letter, and end with the line that they're on.
- `--open` leaves a blank ticket out of its list of tickets, and doesn't escape a `;` in a ticket's name. With nothing open, `--out` saves an empty file.
- `--out` never overwrites the export, or a file with the very same bytes, so one that comes by standard input is safe too, unless a pipe changed it on the way. A refused export leaves the old picture or list alone.
