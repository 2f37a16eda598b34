# Reviews

## 2027-01-08, at 0a71e43
I drove the built program through a terminal.

- **Play.** I worked 24 whole shifts, half in color and half in characters, with three haircuts for each customer and a kill and restart in between. All 8,640 marks that I read agreed with the head, lit or unlit, and the tills added up. For those I took curls, and tufts in color, from the table of locks. Of 1,200 customers, the slowest took 0.15 s to appear.
- **Keys and the terminal.** Esc with a key right behind it, keys behind the help, picking during a run, pastes, the mouse, function keys, sizes from 1x1 to 1000x300, signals during a run, a closed terminal, and the extreme seeds and customer number.
- **Files.** Empty, cut short, doubled, foreign and hand-edited saves; odd names; links; folders and devices; a file replaced or removed in use; and two games on one file. I didn't try a file that permissions protect, since I ran as root.

### Bugs
**1. A save that's out of reach at the start isn't refused, and a blank shift can then overwrite it.** The example is a link to a save on a drive that's plugged in late.

    mkdir stick; ln -s stick/save link
    tmp/main --seed 1 --shift link    # finish the shift by the hints: "Best: 12". Quit.
    mv stick away
    tmp/main --shift link             # leave it running
    mv away stick                     # in another terminal. Then press only q in the game.

- Right answer: the second run doesn't start, exits with 1 and leaves the save alone. README.md says so for a FILE that "can't be read or written", and `--shift stick/save` does just that while the folder is away.
- What it did: it began a shift on a random seed, showing "Not saved". On `q` it wrote that over the real save and exited with 0. The finished shift was gone, and the best total was 0. Nothing said that a save had been replaced.
- `--shift save/`, where `save` is a good save, isn't refused either, even with a `--seed` other than the saved one. It begins a new shift that can never be saved, and exits with 0. There the old save survives.

**2. A folder is called a pipe (minor).** `mkdir saves; tmp/main --shift saves` rightly exits with 1, and should say that it's a folder. It says "it's a pipe, a socket or a device that can't be used here".

### For the owner to decide
These are documented or look deliberate. I saw each one happen.

- **The last game to save wins, and that includes the best total.** Open two games on one new file, and finish the shift in one. A single ↓ in the forgotten one erases the shift and its best total, with no warning. Likewise, any other file that's put at that path during play is overwritten at the next key.
- **Quitting with unsaved play exits with 0.** Remove the save's folder, snip and quit. The loss is reported on standard error, but a script would see success.
- **Alt+h costs 2 of the tip,** since it counts as Esc and `h`. Some terminals use that key for their Help menu.
- **A shift's hints can be had for nothing.** A free game with the seed and customer from the top row gives the same ones.

## 2027-01-08, at 1b12b26
A second review of the same code, so the bugs above still stand. I looked where the first didn't, in the built program.

- **The light.** The ticket's six cases come out as it says. With a throwaway model of the picture, I searched 150,000 heads for a buried tuft, a curl that the light hides and a light that can't be seen, and found none. Searching every length of a falling lock for a light that misleads gave the bug below.
- **Against the build from before the light** (77db3d8). In 12 shifts, half in characters, all 900 unlit screens were the same, cell for cell. So were the saves, and each build opened the other's.
- **Files.** Saves and folders that permissions protect, at the start and during play (as root with no capabilities); a limit on file size; a failed save followed by a signal or Ctrl-C; 50,000 tries; and files that are 2 GB, deeply nested or in UTF-16.
- **The terminal.** Ctrl-Z during a run, and then `fg`, `bg` or `kill`; 15 settings of `TERM`, color and locale; piped and closed streams; and control keys, older mouse reports and a terminal's replies.

### Bugs
**1. In characters, the light can blame the wrong lock (minor).** It happens on the collar and the clothes, when the lit lock stops just short and another lock goes on.

    NO_COLOR=1 tmp/main --seed 23

Cut to 10 10 160 10 10 10 10 70 10, and step to day 30. "Hair on the collar but no lower" is ✗. Press `8`, and then `3`.

- Right answer: only lock 3 is lit on the clothes, since only it reaches them. Cutting lock 3 to 10 gives ✓, and cutting lock 8 to 10 leaves ✗. The ticket and README.md offer the light as the way to see which lock is at fault, and in a shift a wrong guess costs a try. In color it's right.
- What it did: both locks put `///` in place of the clothes' `###`, and look the same from the jaw down.
- Likewise for "Hair off the collar", with `--seed 50 --customer 2`, cut to 130 10 10 10 10 10 10 10 120, on day 31. Pressing `9` puts a `/` in the collar, which only lock 1 touches.

### For the owner to decide
These are documented or look deliberate. I saw each one happen.

- **A second `n` throws the till away.** `n` sends off the sixth customer, and at the till it starts the next shift. So a double press replaces the tips, the total and the rank before they can be read, and the save no longer has them. The best total is kept, but isn't shown again until another shift is finished.
- **In characters, the lock at fault may not be lit on the ear,** since the ear's signs stay in front. With `--seed 1 --customer 2`, cut to 10 10 50 10 10 10 10 20 10, "The whole ear showing" is ✗ on day 7. Lock 8 is the cause, but its `/` stops a row above the ear's `a`.
