# Reviews

## 2027-01-08, at 0a71e43
I drove the built program through a terminal.

- **Play.** I worked 24 whole shifts, half in color and half in characters, with three haircuts for each customer and a kill and restart in between. All 8,640 marks that I read agreed with the head, lit or unlit, and the tills added up. For those I took curls, and tufts in color, from the table of locks. Of 1,200 customers, the slowest took 0.15 s to appear.
- **Keys and the terminal.** Esc with a key right behind it, keys behind the help, picking during a run, pastes, the mouse, function keys, sizes from 1x1 to 1000x300, signals during a run, a closed terminal, and the extreme seeds and customer number.
- **Files.** Empty, cut short, doubled, foreign and hand-edited saves; odd names; links; folders and devices; a file replaced or removed in use; and two games on one file. I didn't try a file that permissions protect, since I ran as root.

### Bugs
**1. A save that's out of reach at the start isn't refused, and a blank shift can then overwrite it.** The example is a link to a save on a drive that's plugged in late.

    mkdir stick; ln -s stick/save link
    tmp/main --seed 1 --shift link    # finish the shift by the hints: "Best: 12". Quit.
    mv stick away
    tmp/main --shift link             # leave it running
    mv away stick                     # in another terminal. Then press only q in the game.

- Right answer: the second run doesn't start, exits with 1 and leaves the save alone. README.md says so for a FILE that "can't be read or written", and `--shift stick/save` does just that while the folder is away.
- What it did: it began a shift on a random seed, showing "Not saved". On `q` it wrote that over the real save and exited with 0. The finished shift was gone, and the best total was 0. Nothing said that a save had been replaced.
- `--shift save/`, where `save` is a good save, isn't refused either, even with a `--seed` other than the saved one. It begins a new shift that can never be saved, and exits with 0. There the old save survives.

**2. A folder is called a pipe (minor).** `mkdir saves; tmp/main --shift saves` rightly exits with 1, and should say that it's a folder. It says "it's a pipe, a socket or a device that can't be used here".

### For the owner to decide
These are documented or look deliberate. I saw each one happen.

- **The last game to save wins, and that includes the best total.** Open two games on one new file, and finish the shift in one. A single ↓ in the forgotten one erases the shift and its best total, with no warning. Likewise, any other file that's put at that path during play is overwritten at the next key.
- **Quitting with unsaved play exits with 0.** Remove the save's folder, snip and quit. The loss is reported on standard error, but a script would see success.
- **Alt+h costs 2 of the tip,** since it counts as Esc and `h`. Some terminals use that key for their Help menu.
- **A shift's hints can be had for nothing.** A free game with the seed and customer from the top row gives the same ones.
