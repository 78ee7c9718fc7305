# The Braid Portrait Salon

This is a web page for character artists, who need hairstyles that make sense from every side. You
part the scalp into sections, and give each a chain of steps, such as gather, braid, coil and pin.
The page works the hair through those steps on a turning head, and saves an inked sheet with front,
side and back views.

## Running it

You need Stet and Node 22.15 or later, and the page tests need Chromium. Stet's pages are
experimental, and this one has been tried only in Chromium.

    stet run --watch    # serves the page at http://127.0.0.1:8080
    stet test           # runs the tests
    stet prove          # proves the claims

## From loose hair to a saved sheet

1. Press **Lookbook**, choose **Loose Hair**, and slide **Hair length** to 80 cm.
2. Press **New**, and choose **Part left from right**. A is now her right side, and B her left.
3. Choose A in the list. Press **+ French braid** and then **+ Braid**, and tick **To the ends**.
   A now lists its steps, with the least and the most hair that any lock spends on each.

   | Step | Settings | Hair used |
   |-|-|-|
   | 1. French braid | 13 passes to the right nape: left over, right over | 4–39 cm |
   | 2. Braid | 15 passes to the ends: left over, right over | 38–39 cm |
   | | | 2–38 cm left free |

4. Press **Mirror**. B lists the same, with "the left nape".
5. Press **Ink a sheet**, name the style "Two Plaits", and press **Save sheet**. The browser
   downloads two-plaits.png, and the style is kept in the lookbook, beside its twelve looks.

A test in site/src/app.tests follows these same steps.

From there, turn the head by dragging it or with the arrow keys, and try the curl and the gravity.
Drag a step's ring to move it on the head, or click an "over" or an "under" to change a braid. On the
chart of the scalp, drag a line to part a section, or use Brush to move locks into the chosen one.
The arrows move over the chart too, and Space or Shift and an arrow brushes.

## The rules

### Sections and lengths

Each of the 192 locks grows from exactly one section, and there are up to eight sections. A removed
section gives its locks to its neighbor in the list. Only the length slider and Grow cut or grow
hair, so a lock that changes section takes its length with it.

The chart is at least 200 pixels each way, and its panel scrolls if there isn't room for the rest.
It acts on the locks that are drawn under the pointer, and has one letter for each section.

### Steps

The page breaks each step into *moves*, such as one pass of a braid or a quarter turn of a coil, and
charges each lock some of its length for each move.

- A step that needs a bundle first gathers loose hair in the middle of its section, and lists the
  gather's hair as its own.
- A coil or a pin after a braid lays down the braid itself, and takes more hair once that's used.
- Adding a Coil ticks "Tuck in the ends", which makes a small knot. Removing a section's only Coil
  unticks it, whoever ticked it, and one Undo brings back both. Other steps leave the box alone.
- Curl shapes only the free ends. It spends length, so curly hair hangs shorter.
- Hair falls around the mannequin, though a very large bun at the nape can sink 2 cm into her.
  Sections and a Join's loops can pass through each other.

### Braids

A pass carries the outer strand on one side across its neighbors, over or under each as the braid's
sequence states, and the sides take turns. Each step's passes start from the left, whichever side the
step before it ended on. Left and right are as you face the braid, and a braid that lies on the head
faces outward. A braid has all of its strands, even in a section of one lock.

**A French braid** has as many passes as fit between its ring and the end of the work before it, and
is listed with that number even if the hair runs out in it or before it. In loose hair it starts at
the edge of its section that's opposite its ring, or at the front edge if the ring is in the very
middle. If not one pass fits, the hair is only carried to the ring and banded there, and the step is
listed as "not woven", with no sequence. If the section gets through such a step, the page and the
sheet warn of it, and later steps are still done.

**A braid to the ends** has as many whole passes as all the locks of its bundle have hair for, up to
80. It's drawn and charged just as one set by hand to that number. With no hair for even one pass,
its section stops there. It's listed with a number only if it's finished, and unticking it brings
back the number that was set.

### Joins

A Join bands several sections as one bundle, at the nape unless you move its ring. Each section that
it names first finishes its own steps. Loose hair is then combed to the ring, as by Gather, and
gathered hair is carried there, as by Pin. Carried hair comes down to the scalp, so its way is a
little shorter than a Pin's, and the band takes 1.6 cm more. A braided or tied length that's longer
than the way is kept whole, and the extra hangs as slack before the band.

The joining section's later steps are as after a Gather. They work on the whole bundle, their figures
cover all of it, and that section decides whether the ends are tucked in. Until then, a named section
hangs as its own steps leave it, and tucks in its own ends. Locks stay in their own sections, and
each pays for its section's steps, its way to the ring and the shared steps.

- A section is named by one Join at most, and is never joined to itself, even through others. One
  that would break this can't be ticked, and the page says why.
- Removing a Join frees its sections. Removing a section drops it from any Join, and the other names
  keep meaning the same hair.
- A Join that names nobody bands just its own hair.
- A section with no locks adds nothing and isn't on the sheet, though a Join that names it still
  lists it. Its own Joins aren't done, but they hold their names until you remove it.
- Sections that no Join connects don't affect each other.

### When the hair is too short

A section stops as soon as any lock of its bundle runs out, and a message names the step. A braid
keeps its whole passes and a coil its whole quarter turns, later steps aren't done, and the ends hang
free. Other sections carry on.

A section stops at a Join if a lock can't reach the ring, or if a named section stopped earlier, and
all the hair then stays as it was before the Join. If a step has the hair of several sections, the
message names those at fault. One that stopped earlier keeps its own message.

**Grow** is offered for each section that's too short for the step, and gives it the least length
that finishes the step and cuts no lock, if that's 150 cm or less. For a braid to the ends, that's
enough for one pass. For a French braid that's "not woven", it's enough to reach the ring, and the
warning itself has no Grow.

Longer hair makes a longer braid to the ends, and Grow allows for that in the steps after one. If
growing the short sections can't finish such a step, the message says so, and has no Grow for hair
that goes through the braid. The same goes for a French braid that would be left with no pass, though
it may be left with fewer. Grow for a later step may leave an earlier French braid unwoven, and the
page then warns of it.

### Mirror

Mirror gives a section's steps to the opposite locks, with each ring on the other side. The copy
keeps each braid's stated sequence and its "To the ends", and its Joins name nobody.

Two sections that mirror each other in locks, lengths and steps, and are joined to no other, have the
same passes, figures, stop and offer. At full gravity their bundles and slack loops hang as mirror
images, though their free ends needn't. The bumps of their passes are at different places, so two
braids that are drawn narrower may differ a little in width.

### The sheet

The sheet's middle view shows her right or her left, and the choice lasts until a reload. Long hair
gets a taller stand. The notes have the page's words for each step and each warning, and a figure
stays on one line with its "cm". The key letters every *patch*, which is locks of one section that
touch along a side. Letters that would touch are drawn smaller, and none is left out.

### Saving and Undo

The style is saved in the browser as you go. Ctrl+Z undoes a change, and Ctrl+Y or Ctrl+Shift+Z
redoes it. Undo goes back 200 changes, and starts afresh after a reload or a change in another tab.
So when you choose from the lookbook, the style that you had is kept there first, unless it's there
already or is one of the twelve looks.

## What is proved

The proofs are about the bookkeeping of sections, lengths, passes and charges. They cover every call
that returns, and don't show that the page never hits an error.

- **Sections.** Each lock is in the list of one section that exists, and in no other. Brushing,
  adding, removing and mirroring move just the locks that they should, and no other lock gets new
  steps, apart from a Join's names. A parting moves locks only from its own section to a new one. A
  parting or a Mirror that's refused changes nothing, and Mirror's copy of the steps is as above.
- **Lengths.** None of those changes a length, and neither does changing a section's steps. What a
  lock is charged and what it has left add up to its length, and it's never charged more than it has.
- **Steps.** Changing one section's steps leaves the others' alone. Adding or removing a step changes
  just that step, and "Tuck in the ends" follows its rule.
- **Braids.** In every pass of every weave, the carried strand goes over or under each neighbor as
  stated, no other strands cross, and no two end up in one place. A finished step is counted with the
  passes that were made. A French braid is marked for a warning just if the hair gets through it with
  no pass. A braid to the ends is worked and charged as a plain Braid of the same weave.
- **Joins.** No style has a section that's named twice, a circle of Joins, or a name with no section,
  and removing a section changes the names as above. A Join is given the hair of just the sections
  that it names, as their own steps left it, and never hair that stopped. While no lock is moved or
  cut, how a section is worked depends only on its steps and those that its Joins lead to.
- **Stops.** A section stops at the first move that a lock of its bundle is too short for, or at a
  Join that names a section that stopped, and nowhere else. The stop names that step. Every earlier
  step is finished, no later one is begun, and the ends aren't tucked in. A section that has locks
  and doesn't stop leaves out no step.
- **The sheet.** The code that draws it skips no line of its notes.

It's partly proved that Grow cuts no lock. The length that it works out is never less than the
section's longest lock, but after a braid to the ends it may take some off again, which is only
tested.

The compiler checks that only the slider, Grow and the looks can reach the code that sets a length or
makes new hair. A new method of Hair could still change a length, so it needs a claim of its own.
Undo, the lookbook and another tab's save replace the whole style.

Two checks happen as the page runs. Each change to a section's steps is checked against the rule on
what a Join may name. A save is refused if it breaks that rule, or has a lock with no section.

## What is only tested

Everything else is only tested. That includes how many moves a step has and how much hair each takes,
which locks a parting or the brush picks, the words and figures that are shown, everything that's
drawn, and that each control makes the change that it should.

- **Random styles** check the number of a braid to the ends, the sections that a stop names, the
  ticks that a Join refuses, that mirrored sections match, and the key's letters, which are never
  under half their full size. They check that Grow's offers finish the step, and that a lone offer is
  the least of all the lengths that do.
- **Each lock** is measured as it's drawn, once and from its own root, at any curl and gravity. No
  gap in it is as long as its bundle is wide. In the twelve looks it's painted to its tip, unless
  that's tucked in. Loose locks and slack loops are checked to fall around the mannequin.
- **Braids are read back** from the picture, pass by pass, on the head after any steps and where they
  hang on the chest or the back. That leaves out a pass that turns a sharp corner or is seen from its
  end or its edge, and doesn't ask whether other hair covers it.
- **The page is driven in Chromium,** and the chart is tried in windows from 240 to 1920 pixels wide.
  The sheet's notes and the key's letters are found on the canvas by their ink, and aren't read.
  Undo, reloading and the lookbook are tried too.

## Limits

The owner has chosen to keep these.

- **A braid isn't charged for its bends,** or for the way into and out of its strands. So a lock may
  give out inside its strand, out of sight, and the ends are usually a few centimeters shorter than
  listed. A braid is drawn narrower if a lock would give out more than 3 cm early, or an end would be
  more than 10 cm short. Ends can be longer too, by 25 cm in the worst case that a search found.
- **A braid may twist and show its back,** where its overs are unders. At full gravity that's a few
  passes, where it bends or slides round a shoulder. At 50 to 70%, under one in a hundred hangs that
  way for most of its length. Near zero, about one plain braid in four does for some passes.
- **Loose hair doesn't always cover a braid that's under it.** A braid at the nape is painted over
  that hair in the back view, but is hidden by it in the side view.
- **The page doesn't say when it can't read a save.** It opens at the first look, or leaves the
  portrait out. Only another version of the page or an edit by hand makes such a save.
- **A braid to the ends keeps no hair back,** so a Tie or a Join after it may run out at any length.
- **A kept portrait doesn't keep its floating pose,** so light hair lies differently on each sheet.
- **A large lookbook opens slowly.** With 200 portraits, it takes about 7 seconds.

## The code

| In site/src | What it does |
|-|-|
| rules/ | It holds the style, the weaves, what a Join may name and the ledger of length, with most of the claims. |
| shape/ | It turns steps into moves (moves.stet), bills them (estimate.stet), pays until the hair runs out (route.stet) and finds Grow's lengths (offers.stet). It then lays the hair out as lines in space (pose.stet). |
| picture/ | It turns those lines into flat marks, and paints them. |
| page/ | It holds the state, the views and the sheet. |
| helpers/ | It holds what the tests share, to drive the page and to make styles. |

The page uses Stet's look, icons, dialogs, menus, toasts, tooltips and shortcuts, and extra/sortable,
extra/gestures and extra/undo. It leaves out extra/zoomable, since a drag here turns the head, and
extra/data_table, since the steps are a list to put in order and not a table to sort. A Join's
sections are plain checkboxes and not a MultiSelect, since there are seven at most, and each has to
show why it can't be ticked.
