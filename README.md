# A Haircut for Later

This is a barber's puzzle for the terminal. A customer wants to look tidy for an interview next week and splendid at a wedding in a month, and you give just one haircut. You step it through weeks of growth, and rewind to the chair until it suits every occasion. Then the next customer comes in, and later ones ask for more.

## Your first customer
Build the game and start it, in a terminal of at least 80 by 24. In a smaller one, you can only quit.

    stet build
    tmp/main --seed 1

Priya is in the chair, and her requests are beside her head.

1. Press Enter. The days run on to her interview, where both requests get a ✗.
2. Press `r` to rewind to the chair.
3. Press `1` and then Space 11 times, which cuts the fringe to 50 mm. In the same way, snip lock `2` five times, lock `6` eleven times and lock `7` five times.
4. Press Enter, and the interview gets two ✓. Press Enter again to run on to the wedding.

She says "Perfect, every time!", and `n` calls the next customer. A seed and a customer's number always give the same puzzle, so `--seed 1 --customer 5` goes straight to the fifth. Without `--seed`, the game picks one.

## How to play
| Key | What it does |
|-|-|
| ↑ ↓ or 1 to 9 | Pick a lock, and light it up |
| Space | Snip 10 mm off it, in the chair, down to 10 mm |
| u | Take back one of its snips, in the chair |
| h | Show its length in one haircut that works |
| ← → | Step a day |
| Enter | Run on to the next occasion. Press it again to skip there |
| r | Rewind to the chair, and keep the haircut |
| n | Call the next customer, once this one is happy |
| s | Start the next shift, at the till |
| Esc | Put the light out, or close the help |
| ? | Show the rules |
| q | Quit |

Each lock grows by its own 1 to 4 mm a day. Under 50 mm it stands up, unless a long lock lies on its root, and from 50 mm it falls over its neighbors. One lock is a cowlick, which springs up for an awkward 10 mm of its growth.

A request gets its mark when you reach its day. After a recut, the mark is in brackets until you look at that day again. Any haircut that earns every ✓ wins, and the hints all come from one that does.

A lit lock is pink, and shows through any that lie on it. In the chair the roots are numbered, and the selected lock is always lit. On other days, pick a lock to see whether it's at fault. It stays lit until you press Esc or go back to the chair. On an occasion, the light leaves in sight what that day's requests are judged by, such as other locks' tufts or the last speck of a white streak.

With fewer than 256 colors, or with `NO_COLOR`, the head is drawn in characters. The eyebrow is `~`, the eye `o`, the ear `@`, the collar `=` and the clothes `#`, until hair is on them. A half-covered `o` is `u`, and a half-covered `@` is `a`. White hair is `▒`, a lock that sticks up has `↑` at its root, and the light is `/`. Signs that are judged that day stay in front of the light, **so a lit lock may show no `/` on a half-covered ear or eye,** even if it's the one that covers it.

## Working a shift
    tmp/main --shift my-shift.json

A shift is a seed's first six customers, played for tips and kept in a file. If the file exists, you're back where you left off, with the light out.

A tip is 20, less 2 for each lock hinted and 1 for each try after the first, and never under 1. A try is a haircut that leaves the chair, even uncut or for one day, and going back to an earlier one is free. Hints cost nothing in a free game, even on a shift's seed. The tip is paid when `n` sends off a delighted customer.

After the sixth, the till shows the total out of 120, the best total in this file, and your rank: Master barber from 100, Barber from 60, or else Apprentice. There `s` starts a shift on the next seed, and `n` does nothing.

The file is saved at the start and at every change. Killing the game leaves a whole save, and perhaps a hidden temporary file beside it. If a save fails, play goes on, and the screen says "Not saved" until one succeeds.

A game only replaces the file if it's missing, or is as that game last read or wrote it. Otherwise the screen says "Not saved: the file has changed". So of two games on one file, the first to make a move keeps it. Games on one machine take turns to save, but other programs don't, so what one writes in the instant before a save can be lost.

If the file can't be read or written, isn't a whole save or holds what the rules forbid, the game exits with 1 and leaves it as it was. It exits with 2 if `--seed` isn't the saved one, or if `--customer` is given with `--shift`.

## What's proved
`stet prove` checks these rules for every game. The proofs say what each move does, and stop short of the keys, the screen, the disk, the shape of a single lock and what a request means.

- **Hair is cut and grows by the rules.** A snip shortens only the selected lock, none leaves the chair longer than it came in, and nothing changes a haircut outside the chair. Each lock grows by its own fixed amount and falls or springs up at the right length, and a day's picture has hair just where the locks reach.
- **Every game can be won.** From any point, cutting to the hints and stepping to the last day delights the customer, and so does any other haircut that meets the requests. Leaving the hair uncut never does, nor do clippers all over or the same amount off everywhere. Customers are made up at random until one passes those checks, and it's only tested that one always turns up.
- **The marks are honest.** A request has no mark until its day is reached. An up-to-date mark comes from the present haircut's picture on that day, and a customer is delighted just when every request has an up-to-date ✓.
- **The light is harmless.** It changes no haircut, day, mark, try or tip, and its shape stays within that day's hair.
- **Tips are fair.** A tip follows the rule above and never rises. It's paid once, when a delighted customer is sent off, and the takings are the sum of the tips. No move lowers the best total.
- **Coming back costs nothing.** The text of a shift's own save is never refused, and gives back the same game but for the light, a run of days and the message about a refused key.
- **A save asks to replace only the game's own bytes.** The game asks a library to replace the whole file, provided that it's missing or holds bytes that this game read or tried to write. Opening a save writes back only what it read, and nothing if its contents or its seed are refused. A free game uses no file.

## What's only tested
`stet test --scripts` checks the rest, on chosen and generated cases.

- **The screen shows what's judged, and each request means what it says.** A second judge reads the drawn head, in color and in characters, lit and unlit, and has to agree with the marks. In characters it takes a tuft's `↑` on trust. Other tests cover each lock's shape at every length, which locks hold down which, and how the light is drawn.
- **Hair stands out from what it covers.** Its colors are measured against those of all that's judged, but color blindness isn't tested.
- **The keys make the right moves.** Generated keys are compared with a plain model of the game and the tip, and a script plays whole shifts in the built program. The help, the till, the rank and the next shift's seed are tested too.
- **The file really is kept safe.** Simulated games are killed, lose power, meet a full or failing disk and share a file. These test that every change is saved, that the library keeps to its condition, that a game knows its own bytes after a failed save, and each refusal's message and exit code.
