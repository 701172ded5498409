# Notes

## Open questions about the spec
- **What does the export look like?** The spec names no format. It's a CSV file, with a `role` column, since nothing else tells a customer from an agent or a reply from an internal note.
- **What is a duplicate copy?** Rows with the same id, or with the same time, sender, role and text. So the same words, sent twice by one sender at one instant, count as one message, which has the reply links of both.
- **What is an answer?** An agent's public message that replies to that very message, and isn't dated before it. A reply to the customer's next message, or to a note about this one, doesn't count, and neither does an automatic reply. A false alarm costs a glance, but a missed question costs a customer. So a closing "Thanks!" is highlighted too.

## Rules that must always hold
1. Messages are shown in time order.
2. Each distinct message is counted once: none is lost, and no copy is counted again.
3. A customer's message is highlighted exactly when no agent answered it. An internal note never counts as an answer.
4. An unanswered message is never folded away.
5. If the arcs can be split between the two sides without crossings, they are.
6. An arc is drawn higher than every arc that it encloses on its side.
