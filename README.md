# A Haircut for Later

A barber's puzzle for the terminal. A customer wants to look tidy for an interview next week and splendid at a wedding in a month. Give one haircut, step it through weeks of growth, and rewind to the chair until it suits every occasion. Then the next customer comes in, and later ones ask for more.

    stet build
    tmp/main
    tmp/main --seed 1 --customer 5

The seed and the customer's number are at the top of the screen, and give the same puzzle again. The terminal has to be at least 80 by 24. With fewer than 256 colors, or with `NO_COLOR`, the head is drawn in characters. There the eyebrow is `~`, the eye `o`, the ear `@`, the collar `=` and the clothes `#`, and each sign stays until hair covers what it stands for. A half-covered `o` is `u`, and a half-covered `@` is `a`. White hair is `▒`, and a lock that sticks up has `↑` at its root.

| Key | What it does |
|-|-|
| ↑ ↓ or 1 to 9 | Pick a lock |
| Space | Snip 10 mm off it, in the chair |
| u | Take back one of its snips, in the chair |
| h | Show its length in one haircut that works |
| ← → | Step a day |
| Enter | Run on to the next occasion. Press it again to skip there |
| r | Rewind to the chair |
| n | Call the next customer, once this one is happy |
| ? | Show the rules |
| q | Quit |

Each lock grows by its own 1 to 4 mm a day. Under 50 mm it stands up, unless a long lock lies on its root. From 50 mm it falls over its neighbors. One lock is a cowlick, which springs up at one awkward length.

## What's proved
- A snip never lengthens a lock, and no lock leaves the chair longer than it came in.
- Each lock grows by the same whole number of millimeters every day.
- Every customer's requests are all met by one haircut, which snips can reach from the hair that the player is given.
- A request's up-to-date verdict always comes from the picture of the present haircut on that occasion's day.
- A customer is only delighted if the present haircut meets every request, and the next one can be called just then.
- Snipping and taking back do nothing to the hair outside the chair, and moving through the days never changes the haircut.
- Working out a picture and judging it never crashes or hangs.

## What's only tested
- That the screen paints the picture that's judged, and that each request means what its words say. A second judge reads the screen's colors and the signs by the locks' numbers, and has to agree with the marks.
- How locks stand, fall and spring up.
- That the keys do what the table says, and that a right haircut does delight the customer. A script plays six customers in the built program by following the hints.
- That the search for a customer ends, and gives two or three occasions with two or three requests each. It checks as it runs that no all-over cut would do, and that every occasion matters.
