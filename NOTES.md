# Notes

## Open questions
- The spec doesn't say how much a rewind undoes. Here it keeps the haircut, and the player can take back snips one at a time, up to the length that the customer came in with. That's the only way a lock gets longer in the chair.
- The spec doesn't ask for saved progress, so nothing is saved.

## Rules that must always hold
1. Cutting never lengthens a lock, and no lock leaves the chair longer than it came in.
2. Each lock grows by its own fixed whole number of millimeters every day.
3. What I see is what's judged: a request is met or missed by the picture on the screen that day.
4. Every customer can be satisfied, by one haircut that I can give with the keys.
5. I can only cut in the chair, and moving through the days never changes my haircut.
6. A customer is delighted only when one and the same haircut meets every request.
