# Notes

## Open questions
- Does "cutting never lengthens a lock" go for the drawing too? A sprung cowlick is 50 to 99 mm long, but is always drawn as the same hook of about 120 mm, so the snip that springs it makes it look longer. No verdict depends on the hook's size. Drawn to scale, the shortest would rise only 2 pixels above hair that lies down.
- The spec doesn't say how much a rewind undoes. Here it keeps the haircut, and the player can take back snips one at a time, up to the length that the customer came in with. That's the only way a lock gets longer in the chair.
- Should the help pause the days? Now a run goes on behind it, as far as the next occasion. It could wait, as it does while the terminal is too small.
- The spec doesn't ask for saved progress, so nothing is saved.

## Rules that must always hold
1. Cutting never lengthens a lock, and no lock leaves the chair longer than it came in.
2. Each lock grows by its own fixed whole number of millimeters every day, and a customer's locks never all grow alike.
3. What I see is what's judged: a request is met or missed by the picture on the screen that day.
4. Every customer can be satisfied, by one haircut that I can give with the keys.
5. I can only cut in the chair, and moving through the days never changes my haircut.
6. A customer is delighted only when one and the same haircut meets every request.

## Other rules
- The scissors stop at 10 mm.
- The awkward length is a span of 10 mm, so a cowlick can't grow past it overnight.
- The days end at the customer's last occasion, which is at most six weeks away.
- A request is only marked once its day has been reached. A recut puts the marks in brackets, and the customer isn't delighted until every occasion has been seen with the present haircut.
- Any haircut that meets the requests wins. Hints all come from one such haircut, and cost nothing.
- One pixel counts: a single pixel of hair on the collar is on the collar. So hair never has a color close to that of anything that's judged.
- A lock that sticks up is drawn in front of those that lie down. On the back and the nape, it sticks out behind.
- Nothing is judged in the chair, so there the selected lock shows through the others, and each root has its number.
- The first customer always has an interview on day 7 and a wedding on day 30. From the fourth there are three occasions, and from the third every other customer has a white streak.
- No customer is satisfied by no cut, by clippers all over, or by the same amount off everywhere.
- While the terminal is too small, the game waits: no day passes, and no key does anything but quit.
