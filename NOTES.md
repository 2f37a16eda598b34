# Notes

## Open questions
None.

## Rules that must always hold
1. Cutting never lengthens a lock, in millimeters, and no lock leaves the chair longer than it came in.
2. Each lock grows by its own fixed whole number of millimeters every day, and a customer's locks never all grow alike.
3. What I see is what's judged: a request is met or missed by the picture on the screen that day.
4. Every customer can be satisfied, by one haircut that I can give with the keys.
5. I can only cut in the chair, and moving through the days never changes my haircut.
6. A customer is delighted only when one and the same haircut meets every request.
7. Quitting a shift and coming back gains and loses me nothing: from the same day, the same keys give the same marks and takings.
8. A customer's tip never rises, and is paid exactly once, only when that customer is delighted. The takings are the sum of the tips paid.
9. A game never harms a file. It writes over nothing that it hasn't itself read or written, and never leaves a good save half written. If the file is refused, or the shift can't be saved at the start, the shift doesn't start and no file is changed.
10. Lighting a lock or putting it out never changes my haircut, the day, a mark, my tries or my tip.
11. Out of the chair, nothing but the light is drawn over the picture that's judged. On an occasion, it leaves in sight what that day's requests are judged by, and never shows a lock on a judged part that the lock doesn't touch.

## Other rules
### Hair and customers
- One pixel counts: a single pixel of hair on the collar is on the collar.
- A lock that sticks up is drawn in front of those that lie down. On the back and the nape, it sticks out behind. A sprung cowlick is always the same oversized hook.
- The first customer always has an interview on day 7 and a wedding on day 30. From the fourth there are three occasions, and from the third every other customer has a white streak.
- The days end at the customer's last occasion, which is at most six weeks away.

### The screen and the keys
- For the light, any request about the eyebrow or the eye makes both of them judged parts, and any about the collar makes the collar and the clothes so.
- Putting the light out clears the message about a refused key, as picking a lock does. With nothing lit, Esc does nothing.
- Esc and a quick second key count as two keys. A terminal sends Alt with a key the same way, so that counts as Esc and the key too.
- Days that are running go on behind the help, as far as the next occasion. They wait while the terminal is too small.
- In a shift, the game's title gives way if a long seed leaves no room for it beside the tip.
- While the screen says that the file has changed, the last row of keys uses shorter words to make room.

### The file
- A save is refused if its parts disagree, as when a mark comes from a haircut that doesn't count as a try. One that's edited by hand within the rules is accepted.
- Whether a file has changed goes by its bytes, so merely opening it in another game is no change. A folder or a pipe in its place is one. If it changes in the moment that a game is opening it, that game doesn't start, and exits with 1.
- A new shift's file is written before the terminal is looked at, so a run with no terminal still begins the shift. If the file has been made, and only the disk's last sync fails, the shift starts and says "Not saved".
- A save that failed is tried again at the next change, and on quitting. If that last one fails too, the reason goes to standard error, and the exit code is as usual.
- During play, a save that has waited 5 s counts as failed, as when another game was stopped in the middle of its own. At the start and on quitting, the game waits as long as it takes.
