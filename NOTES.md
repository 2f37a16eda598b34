# Notes

## Open questions
None.

## Rules that must always hold
1. Cutting never lengthens a lock, in millimeters, and no lock leaves the chair longer than it came in.
2. Each lock grows by its own fixed whole number of millimeters every day, and a customer's locks never all grow alike.
3. What I see is what's judged: a request is met or missed by the picture on the screen that day.
4. Every customer can be satisfied, by one haircut that I can give with the keys.
5. I can only cut in the chair, and moving through the days never changes my haircut.
6. A customer is delighted only when one and the same haircut meets every request.
7. Quitting a shift and coming back gains and loses me nothing: from the same day, the same keys give the same marks and takings.
8. A customer's tip never rises, and is paid exactly once, only when that customer is delighted. The takings are the sum of the tips paid.
9. A file that's refused is never changed, and a good save is never left half written.
10. Lighting a lock or putting it out never changes my haircut, the day, a mark, my tries or my tip.
11. With no lock lit, the head out of the chair is just the picture that's judged, with nothing drawn over it.
12. A shift that can't be saved at the start doesn't start, and no file is changed.
13. A game never writes over a shift, or anything else, that it hasn't itself read or written.
14. On an occasion, the light leaves in sight what that day's requests are judged by.
15. On an occasion, the light never shows a lock on a judged part that the lock doesn't touch.

## Other rules
- The scissors stop at 10 mm.
- The awkward length is a span of 10 mm, so a cowlick can't grow past it overnight. A sprung cowlick is always drawn as the same oversized hook.
- A rewind keeps the haircut. Taking back a snip is the only way that a lock gets longer in the chair.
- The days end at the customer's last occasion, which is at most six weeks away.
- A request is only marked once its day has been reached. A recut puts the marks in brackets, and the customer isn't delighted until every occasion has been seen with the present haircut.
- Any haircut that meets the requests wins. Hints all come from one such haircut, and cost nothing in a free game, even on a shift's seed.
- One pixel counts: a single pixel of hair on the collar is on the collar. So hair never has a color close to that of anything that's judged.
- A lock that sticks up is drawn in front of those that lie down. On the back and the nape, it sticks out behind.
- In the chair the selected lock always shows through the others, and each root has its number. On other days it shows through only while it's lit, and there are no numbers.
- For the light, any request about the eyebrow or the eye makes both of them judged parts, and any about the collar makes the collar and the clothes so.
- Putting the light out clears the message about a refused key, as picking a lock does. With nothing lit, Esc does nothing.
- Esc and a quick second key count as two keys. A terminal sends Alt with a key the same way, so that counts as Esc and the key too.
- The first customer always has an interview on day 7 and a wedding on day 30. From the fourth there are three occasions, and from the third every other customer has a white streak.
- No customer is satisfied by no cut, by clippers all over, or by the same amount off everywhere.
- While the terminal is too small, the game waits: no day passes, and no key does anything but quit.
- Days that are running go on behind the help, as far as the next occasion.
- In a shift, the game's title gives way if a long seed leaves no room for it beside the tip.
- A save is refused if its parts disagree, as when a mark comes from a haircut that doesn't count as a try. One that's edited by hand within the rules is accepted.
- A save that failed is tried again at the next change, and on quitting. If that last one fails too, the reason goes to standard error, and the exit code is as usual.
- Whether a file has changed goes by its bytes, so merely opening it in another game is no change. A folder or a pipe in its place is one.
- If the file changes in the moment that a game is opening it, that game doesn't start, and exits with 1.
- While the screen says that the file has changed, the last row of keys uses shorter words to make room.
- During play, a save that has waited 5 s counts as failed, as when another game was stopped in the middle of its own. At the start and on quitting, the game waits as long as it takes.
- A shift's file is written before the terminal is looked at, so a run with no terminal still begins the shift.
- If a new shift's file has been made, and only the disk's last sync fails, the shift starts and says "Not saved".
