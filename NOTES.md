# Notes

## Open questions about the spec
- **What does the export look like?** The spec names no format. It's a CSV file, with a `role` column, since nothing else tells a customer from an agent or a reply from an internal note. Every id in `reply_to` counts as replied to, so it mustn't be an email's whole References header, which would hide forgotten questions.
- **What is a duplicate copy?** Rows with the same id, or with the same time, sender, role and text. The exception is words that one ticket has twice, in reply to different messages, like a "Yes" to each of two questions in one minute (README.md has the exact rule). It can still be wrong both ways:
  - Words sent twice at one instant count as one message, with the links and the answers of both, if one replies to nothing, if they're in different tickets, or if their parents are alike too.
  - A renumbered copy counts twice if a merge gives it a new parent in the same ticket, or changes the links of words that were said twice.

  If merges keep ids, the id alone should decide, and none of this is needed.
- **What is an answer?** An agent's public message that replies to that very message, and isn't dated before it. A reply to the customer's next message, or to a note about this one, doesn't count, and neither does an automatic reply. A false alarm costs a glance, but a missed question costs a customer. So a closing "Thanks!" is highlighted too.
- **Is a slow answer routine?** Folding counts places on the line, and not time, so a question that waited six months for the very next message is folded. A limit on the wait would keep it in sight.

## Rules that must always hold
1. Messages are shown in time order.
2. Each distinct message is counted once: none is lost, and no copy is counted again.
3. A customer's message is highlighted exactly when no agent answered it. An internal note never counts as an answer.
4. An unanswered message is never folded away.
5. If the arcs can be split between the two sides without crossings, they are.
6. An arc is drawn higher than every arc that it encloses on its side.

## Other rules
- Whitespace in a cell doesn't matter: each run of it is one space. Column names and roles may be in any case, but ids, senders and texts are compared exactly.
- Without a text, rows are copies only if they share an id, since two attachments can be sent at one instant.
- In telling copies from repeated words, rows with no ticket count as being in one ticket.
- An export in which one id names two different messages is refused, with both lines. So is a header that repeats a column that's read, and any bad row, since skipping it could hide a question.
- A reply to an id that's missing gets a warning and no arc. One that's dated before its parent gets a warning and an arc, but answers nothing. A reply to itself or its own copy is ignored.
- Among messages of the same instant, a reply comes after what it replies to. Otherwise they keep the export's order: next comes the first that isn't waiting for a parent. If replies form a loop, one of them has to go before its parent.
- Times are read to the nanosecond, leap seconds included, and shown in UTC. The line's stops are evenly spaced, whatever the time between them.
- A fold is three or more routine messages in a row. A message is routine if it replies or is replied to, and each of those replies comes within three places, and neither touches nor skips a note or an unanswered message. The first and last messages are never folded, and nor is one whose tickets or channels differ from those of the one before it.
- Sides are chosen after folding. Replies between the same two stops share one arc, which is drawn as an agent's if any of them is.
- An agent's arc goes above the line and anyone else's below, unless it could cross another.
- A ticket's name is shown in full beside its lane, up to 40 letters or more. Pointing at a longer one shows the rest.
- The list under the diagram shows an unanswered message in full, and cuts any other to one line.
- `--out` never overwrites the export, or a file with the very same bytes, so one that comes by standard input is safe too, unless a pipe changed it on the way. A refused export leaves the old picture alone.
