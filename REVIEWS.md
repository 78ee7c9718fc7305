# Reviews

## 2027-01-09, at 51d170c

One bug was found.

**Tried in Chromium:** sheets of seventeen styles, with long loops, big buns and no gravity. Eight
sections, with seven of eight steps each. Phone sizes, odd names, double clicks, Ctrl+Z from each kind
of control, and 750 random steps. Two tabs, a full device, a save cut short, replacing a style and
getting it back, and a lookbook of 200 portraits.

**Tried by throwaway tests:** 12,000 styles made by random edits of the looks, at three gravities.
No lock changed its length or broke README.md's limits of 3 and 10 cm, and nothing panicked. Pressing
the Grow buttons one at a time cleared each of 21,000 stops. For 25 stops that refuse to grow two
sections, no pair of lengths would have done.

### Bug: Grow can remove the French braid that it offers to finish

- **Input:** choose Loose Hair, at 60 cm. Add a Gather, and set "Hairline to nape" to 10. Add a Braid,
  and tick "To the ends". Add a French braid. It reads "4 passes to the nape" and "ran out", and the
  message offers "Grow to 75 cm". Press that.
- **Right answer:** no Grow button, and a message that growing wouldn't leave enough, since no greater
  length weaves this step. README.md says that after a braid to the ends, Grow "offers a length that
  really finishes the step", and that there's no Grow if growing can't. It also gives no Grow to a
  French braid with no room, since "longer hair wouldn't help".
- **What it did:** the hair grew by 15 cm, and the French braid lost all its passes. It reads "to the
  nape: not woven". The stop became "Section A has no room to weave step 3, French braid", which is
  in red on the sheet too. Undo takes it back.
- **How often:** for this chain, with both rings on the middle line and 20 to 100 cm of hair, 691 of
  867 offers ended this way.

### For the owner to decide

- **Mirrored sides don't quite match.** In Lantern Loops, tick A's Braid and press Mirror: A has 24
  passes and B has 23, though both are 75 cm. That happened at about one length in six, in each of
  four looks. With no tick, cut B and C of Two Moons to 46 cm, and only C runs out. And on the sheet
  of Lantern Loops as it comes, her left loop is open to the front, while her right one is edge on.
- **A Tie after a braid to the ends can seldom be had.** On Loose Hair, no length finishes a Tie of 4
  or 8 cm, and a new one is 8. The message says that growing won't help, but not what would.
- **A large lookbook is slow to open.** With 200 portraits it took about 7 seconds each time, against
  1 second with one. Choosing a look after any change adds a portrait.
- **The four limits in README.md, which you've chosen to keep, are all still there.**
  - Gather 100 cm of Loose Hair 70% of the way back, braid it to the ends, and set the gravity to 0:
    10 of its 21 passes have their backs to the Back view.
  - A braid to the ends has no hair to spare, so ordinary styles now get narrowed. Gather 65 cm of
    Loose Hair 60% of the way back, and add a ticked Fishtail and a Coil: it's drawn at 65% of its
    width.
  - A braid from the nape lies on top of loose hair in the Back view, and under it in the side view.
  - A save that's cut short opens as Two Moons, with no word.

## 2027-01-09, at 2a4b526

A second review, which looked where the first didn't. One new bug was found. The code hasn't changed
since the first, so its bug is still open.

**Tried in Chromium, in real time:** twelve window sizes, with four, six and eight sections. Taps,
the brush and partings, aimed at where each lock is drawn. Rings dragged by touch at the edges of the
scalp, steps dragged among their twins, and Undo in the middle of a drag. Closing the sheet while it
saves, reloading just after choosing a look, and putting back three portraits. Mirror and Remove
among Joins, and Grow along a chain of six joined sections with braids to the ends.

**Tried by a throwaway test:** 4,000 styles whose rings share two spots, often at the scalp's corners,
with sections as small as one lock, and Joins up to seven deep. Each lock was posed once, within
README.md's 3 cm of its length, and nothing panicked.

### Bug: in a laptop's window, the chart chooses, brushes and parts the wrong locks

- **Input:** make the page's area 1366 by 650, which is about what a browser leaves of a 1366 by 768
  screen, and choose Six Rivers. Do each of these from that start.
  1. Click the letter A on the chart.
  2. Choose Section C in the list, and then Brush. Click the letter A.
  3. With Part, drag a level line across the middle of A, from its outer edge to its inner one.
- **Right answer:** the chart acts on what's under the pointer, as its hints and README.md say, and as
  it does at 1366 by 950. There, A is chosen, A gives two locks to C, and A is parted into 18 and 18.
- **What it did:** B was chosen, B gave two locks to C, and B was parted into 27 and 9, near the nape.
  A was never touched, and there was no message. Undo takes the changes back.
- **How often:** whenever the chart is drawn less than 260 pixels tall in the three-column layout,
  which happens sooner with more sections. A click on the middle of each of the 192 locks missed its
  section 106 times in that window, and 34 times at 1280 by 720. At 1280 by 800, with A and F each
  parted front from back to make eight sections, it missed 56 times.
- **The chart can vanish, too.** With those eight sections it's 57 pixels tall at 1366 by 650, and 7
  at 1280 by 600.

### For the owner to decide

- **A kept portrait doesn't keep its floating pose.** Ink Siren in Orbit twice, a few seconds apart,
  and the hair lies quite differently. The lookbook keeps only the style. So once the sheet is
  closed, you can't get the same pose again, to fix its name or to add her other side.
- **The sheet can name a section that isn't on it.** Tick a section with no locks in a Join, and the
  sheet reads "Join, with C at the nape", with no C in its key or its notes. If C had a Join of its
  own, the sections that it named hang loose and can't be ticked, while C's panel shows no step to
  untick. README.md says to remove C, but the page doesn't.
- **The sheet's key letters only one patch of a section.** In Ballerina and Confluence, one of the two
  tendrils has no letter, and the key has no colors to say whose it is.
- **Removing a Coil leaves the ends tucked in.** On Loose Hair, add a Coil, remove it, and add a
  Gather. The ponytail is "38–57 cm tucked in", until you untick a box that you never ticked.
