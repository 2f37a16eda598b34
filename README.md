# A Haircut for Later

A barber's puzzle for the terminal. A customer wants to look tidy for an interview next week and splendid at a wedding in a month. Give one haircut, step it through weeks of growth, and rewind to the chair until it suits every occasion. Then the next customer comes in, and later ones ask for more.

    stet build
    tmp/main
    tmp/main --seed 1 --customer 5
    tmp/main --shift my-shift.json

The seed and the customer's number are at the top of the screen, and give the same puzzle again. The terminal has to be at least 80 by 24. With fewer than 256 colors, or with `NO_COLOR`, the head is drawn in characters. There the eyebrow is `~`, the eye `o`, the ear `@`, the collar `=` and the clothes `#`, and each sign stays until hair is on what it stands for. A half-covered `o` is `u`, and a half-covered `@` is `a`. White hair is `▒`, and a lock that sticks up has `↑` at its root.

| Key | What it does |
|-|-|
| ↑ ↓ or 1 to 9 | Pick a lock. Out of the chair, that lights it up |
| Esc | Put the light out, or close the help |
| Space | Snip 10 mm off it, in the chair |
| u | Take back one of its snips, in the chair |
| h | Show its length in one haircut that works |
| ← → | Step a day |
| Enter | Run on to the next occasion. Press it again to skip there |
| r | Rewind to the chair |
| n | Call the next customer, once this one is happy |
| s | Start the next shift, at the till |
| ? | Show the rules |
| q | Quit |

Each lock grows by its own 1 to 4 mm a day. Under 50 mm it stands up, unless a long lock lies on its root. From 50 mm it falls over its neighbors. One lock is a cowlick, which springs up at one awkward length.

To see which lock is at fault on any day, pick it. It lights up as in the chair, pink or `/`, and shows through any locks that lie on it. It stays lit as the days go by, until Esc or a return to the chair. The light costs nothing in a shift, and isn't saved.

On an occasion, the light leaves in sight what that day's requests are judged by. If they're about the white streak and it shows, a speck of it stays white. If they're about locks sticking up, other locks' tufts stay in front. In characters, it's the signs for those requests that stay, such as `=` or `↑`. **So a lit lock may show no `/` on a half-covered ear or eye,** even if it's the one that covers it. Where hair has taken the place of such a sign, `/` shows only if the lit lock itself is on what the sign stands for.

## Working a shift
`--shift FILE` plays customers 1 to 6 of a seed for tips. If FILE doesn't exist, a shift begins on `--seed` or a random seed. If it does, you're back where you left off. The top row shows this customer's tries and tip, and the takings so far.

A tip is 20, less 2 for each lock hinted and 1 for each try after the first, and never under 1. A try is a haircut that leaves the chair, even uncut or for one day. Going back to an earlier one is free, and so is snipping. The tip is paid when `n` sends off a delighted customer.

After the sixth, the till shows each tip, the total out of 120, the best total in this file, and a rank: Master barber from 100, Barber from 60, or else Apprentice. There `s` starts a shift on the next seed, and `n` does nothing.

FILE is saved at the start and at every change. Killing the program leaves a whole save, and perhaps a hidden temporary file beside it. If a save fails, play goes on, and the screen says "Not saved" until one succeeds.

A game only replaces FILE if that holds what the game last read or wrote, or is missing. Otherwise the save fails, and the screen says "Not saved: the file has changed". So of two games on one file, the first to make a move keeps it, and the other's moves aren't saved. Games on one machine take turns, even if they save at the very same moment. Other programs don't, so what one writes in the instant between a game's last look at FILE and its save can be lost.

| Exit code | Why it won't start. FILE is left as it was |
|-|-|
| 2 | `--customer` with `--shift`, or a `--seed` other than the saved one |
| 1 | FILE can't be read or written, as with a link into a folder that's missing. Or it isn't a whole save, or holds what the rules forbid |

## What's proved
The proofs cover the rules and the state of a game. They stop short of the screen, the disk, the shape of a single lock and what a request means. They say what each move does, but that a key makes the right move, in a free game or a shift, is only tested.

### Hair
- In the chair, a snip takes 10 mm off the selected lock and no other, unless less than 10 mm would be left. Taking one back puts 10 mm on again, and no lock leaves the chair longer than it came in.
- Nothing changes a customer's haircut outside the chair. Nor does picking a lock, asking for a hint, moving through the days or a refused call for the next customer.
- Each lock grows by its own whole number of millimeters every day, and no customer's locks all grow alike.
- A lock counts as falling from 50 mm, and the cowlick as sprung for just its awkward 10 mm, which it can't grow past overnight.
- A day's picture has hair just where the locks reach with that day's lengths.
- Working out a picture and judging it never crashes or hangs.

### Customers
- Every customer has two or three occasions with two or three requests each. They're on different days, in order, and the player can step to them all. Running on never passes one, and skipping lands on the next.
- One haircut meets all of a customer's requests. From any point in any game, cutting to the hints and stepping to the last day wins (src/walkthrough.stet). So does any other haircut that meets the requests.
- No customer is satisfied by no cut, by clippers all over, or by the same amount off everywhere.
- A request gets its mark once its day has been reached. The mark is up to date just when that day was last seen with the present haircut, and then it comes from that haircut's picture on that day.
- A customer is delighted just when every request has an up-to-date ✓, and the next one can be called just then. No move sends one away with a request unmet.

Customers are made up at random until one passes the game's checks. These include that one haircut meets every request, that no lazy haircut such as clippers does, and that the locks don't all grow alike. It's proved that every customer has passed those three. That such a customer always turns up is only tested.

### The light
- Out of the chair, picking a lock lights it until the light is put out or the customer is back in the chair. A resumed shift starts unlit.
- Lighting a lock or putting it out changes nothing but the selection, the light and the message about a refused key, in a free game or a shift. So it leaves the haircut, the day, the marks, the tries and the tip alone, and days that are running go on.
- The light's shape stays within that day's hair, and out of the chair there's none unless a lock is lit. That it's the selected lock's shape, and how it's drawn, are only tested.

### Shifts
- A try is counted just when a haircut is out of the chair for the first time, and a hint just the first time that it's asked for that lock. The tip follows from those counts as above, and never rises.
- In a shift, the takings are the sum of the tips paid. A tip is paid just when a delighted customer is sent off, as it then stands. The next customer then starts afresh, or after the sixth the till opens, and there's no other way past one.
- At the till, no move of a game does anything, not even calling the next customer. Starting a new shift works only there, and keeps the best total. That it's on the next seed is only tested.
- No move lowers the best total, and only a finished shift raises it.
- The text of a shift's own save is never refused as damaged or forbidden. It gives back the same customer or till, haircut, day, selected lock, marks, hints, haircuts tried, tips and best total (src/coming_back.stet).

### The file
- A free game uses no file. A shift only writes by asking the library to replace FILE whole, provided that it's missing or holds bytes that this game has on record as its own.
- That record is empty for a new shift, and is just the bytes that were read for a resumed one. A save adds nothing to it but what it tried to write, and a write that succeeds leaves only that.
- Opening a save writes nothing if its contents or its seed are refused, and otherwise only the bytes that were read.

It's only tested that the library keeps to that condition, that the record is right after a save that fails, and that the program stops after a refusal.

## What's only tested
- That the screen shows the picture that's judged, and that each request means what its words say. A second judge reads the drawn head, in color and in characters, and has to agree with the marks and with the signs by the locks' numbers. In color it finds tufts and curls by their shapes. In characters it finds curls by their shape and tufts by their `↑`, and the outline is compared with the picture's.
- That the light has the selected lock's shape for that day, and that the head has nothing over it when no lock is lit. The second judge also has to agree with the marks with each lock lit in turn. That in characters a lock is only lit on a judged part that it touches is tested on generated heads, and for each falling lock at every length to 320 mm.
- That a lock counts as past the collar just when it hangs below the collar's edge, at every length.
- That every color of hair, and the light's pink, is at least 0.08 in Oklab from the eyebrow, eye, ear, collar, clothes and backdrop, on every occasion. Color blindness isn't tested.
- That a standing lock is drawn upright, a sprung one as a curl and any other lying down, for every lock at every length. Generated heads test that nothing that sticks up is buried, and which locks hold down which is tested for every pair, at every length of the long one.
- That the keys do what the table says, and that only quitting works while the terminal is too small. Generated keys are compared with a plain model, and a script plays six customers in the built program by following the hints.
- That the search for a customer ends, and that its occasions differ and its requests are on different topics. It checks as it runs that every occasion matters.
- That the keys make the same moves in a shift, and that its score, help and till are right and fit the screen. That includes the rank. Generated keys are compared with a plain model of the tip.
- That every change reaches the file, that only a missing file begins a new shift, and each refusal's message and exit code. That a shift only starts if FILE then holds it is tried for each kind of name, with and without links. Simulated runs are killed, lose power, meet a full or failing disk and share a file. Generated mixes of two games, other writers and a failing disk test that a game saves just when FILE is its own or missing. A script works two shifts in the built program, takes its folder away, and runs two games on one file.
