# The Braid Portrait Salon

A page for designing hairstyles that make sense from every side. Part the scalp into sections, give
each a chain of steps, lower the gravity, and save an inked sheet with front, side and back views.

It's written in Stet, whose pages are experimental, and has been tried only in Chromium.

    stet run --watch    # serves it at http://127.0.0.1:8080, with Node 22.15 or later
    stet test           # the page tests need Chromium
    stet prove

## Using it

- **Turn the head** by dragging it, or with the arrow keys.
- **Divide the scalp** on the chart. Drag a line to part a section, or use Brush to move locks into
  the chosen one. With a keyboard, the arrows move over the chart, and Space or Shift and an arrow
  brushes. New parts a section in half, and Mirror copies a section's steps to the other side.
- **Give a section steps:** gather, braid, French braid, coil, pin, tie and join. Each lists the hair
  that it uses, from the least to the most that any lock spends. Drag a step's ring to move it on the
  head, and click an "over" or an "under" to change a braid's sequence.
- **Tick "To the ends"** on a Braid, and it goes on until the hair is used up.
- **Join sections** into one braid, ponytail or bun. Add a Join to one, and tick the others' letters.
- **Set the curl and the gravity,** and then **ink a sheet**, with her right or her left as its side
  view. Saving it downloads a PNG, and keeps the style in the lookbook, beside twelve looks to start
  from.

The style is saved in the browser as you go, and Ctrl+Z undoes any change to it. Undo goes back 200
changes, and starts afresh after a reload or a change in another tab. So when you choose from the
lookbook, the style that you had is kept there first, unless it's there already or is
one of the twelve looks.

## The rules

The page breaks each step into *moves*, such as one pass of a braid or a quarter turn of a coil, and
charges each lock some of its length for each move. The proofs are about that bookkeeping: sections,
lengths, passes and charges.

For all the rules, these are only tested: how many moves a step has and how much hair each takes, the
words and figures that are shown, everything that's drawn, and that each control makes the change
that it should. Nor is it proved that the page never hits an error.

**Every lock grows from exactly one section.** There are 192 locks, and up to eight sections.

- Proved: each lock belongs to a section that exists, and is in that section's list and no other,
  however the scalp is divided.
- Proved: brushing and adding a section move just the chosen locks. Removing one gives its locks to
  its neighbor in the list, and every other lock keeps its steps, apart from a Join's names. A parting
  moves locks only from its own section to a new one. Mirror moves just the locks of the section's
  image, and gives them and no others the mirrored steps. A parting or a Mirror that's refused
  changes nothing.
- Proved: changing one section's steps leaves the other sections' steps alone. It doesn't change how
  their hair is worked either, unless their Joins lead to it.
- Checked at run time: a save that breaks the rule is refused as it's loaded.
- Tested: which locks a parting or the brush picks, that a parting is made at all, and that each lock
  is drawn once, from its own root.

**The chart acts on the locks that are drawn under the pointer, in any window.** It's at least 200
pixels each way, and its panel scrolls if there isn't room for the rest.

- Tested: its size and a few clicks and taps, in 21 windows from 240 to 1920 pixels wide. In four
  more, a click on every lock, with eight sections. Anywhere in a lock's cell, a tap finds that lock
  and the brush takes it.

**Every lock keeps its length.** Only the length slider and the Grow button cut or grow hair. A lock
that's brushed or mirrored into another section takes its length with it.

- Proved: adding, brushing, parting, mirroring and removing sections, and changing their steps, leave
  every length alone. What a lock is charged and what it has left add up to its length, and it's
  never charged more than it has.
- Partly proved: Grow cuts no lock. The length that it works out is never less than the section's
  longest lock. After a braid to the ends it may then take some off again, which is only tested.
- Checked by the compiler: only the slider, Grow and the looks can reach the code that sets a length
  or makes new hair. A new method of Hair could still change one, so it needs a claim of its own.
  Undo, the lookbook and another tab's save replace the whole style.
- Tested: a drawn lock measures its length from root to tip, at any curl and gravity, apart from the
  3 cm below. No gap in it is as long as its bundle is wide. In the twelve looks, each lock is painted
  to its tip, unless that's tucked in.

The listed figures measure a braid as if it were straight, and leave out the way into and out of its
strands. So the ends of a braid are usually drawn a few centimeters shorter than listed, and a lock
that only just had enough may give out inside its strand, out of sight.

- Tested: no lock gives out more than 3 cm before its bundle ends, and no free end, measured from its
  strand, is more than 10 cm shorter than listed. A braid that would break either limit is drawn
  narrower. Ends can be longer than listed too, by 25 cm in the worst case that a search found, which
  was a wide braid in tight coils.

**Braids follow their stated sequence.** A pass carries the outer strand on one side across its
neighbors, and the sides take turns. Left and right are as you face the braid, and a braid that lies
on the head faces outward.

- Proved: in every pass of every weave, the carried strand goes over or under each neighbor just as
  stated, no other strands cross, and no two end up in one place.
- Tested: the curves and the order of painting agree with that, and each lock stays in its strand.
  Every pass of some hanging, French, pinned and coiled braids is read back from the picture. So is
  each pass on the head after any steps, unless it turns a sharp corner or is seen from its end or
  its edge. So are the passes on the chest or the back, at full gravity, of braids hung from 121
  spots. The tests don't ask whether other hair covers a pass.
- Not promised: a braid may twist and show its back, where its overs are unders. At full gravity
  that's a few passes, where it bends or slides round a shoulder. With less, it can be most of them.

**The page and the sheet say what was really woven.** A French braid has as many passes as fit between
its ring and the end of the work before it. It's listed with that number, which is the number that it
would have had if the hair runs out in it or before it.

So a French braid needs room, and may have none if the steps before it reach its ring, or the ring is
where it starts. If not one pass fits, the hair is only carried to the ring and banded there, and the
step is listed as "not woven", with no sequence. If its section gets through that step, the page and
the sheet also warn of it. Longer hair wouldn't help, so there's no Grow button, and later steps are
still done.

- Proved: the passes that are counted for a finished step are the passes that were made. A French
  braid is marked for a warning just if the hair gets through it with no pass. The code that draws
  the sheet skips no line of its notes.
- Tested: every finished step that states a sequence is in the drawn hair, in that sequence and for
  just that many passes. The page and the sheet have the same words for each step, and the same
  warnings. Each line of one sheet's notes is found on the canvas, with the warnings in red. That
  test looks for ink, and doesn't read the letters.

**When the hair is too short, the style stops and names the step.** A section stops as soon as any one
of its locks runs out. A braid keeps its whole passes and a coil its whole quarter turns, later steps
aren't done, and the ends hang free. Other sections carry on.

- Proved: a section stops at the first move that one of its locks, or of those joined to it, is too
  short for. It also stops at a Join that names a section that stopped, and nowhere else.
- Proved: the stop names the step that it happened in. Every earlier step is finished, no later one is
  begun, and the ends aren't tucked in. If a section has locks and doesn't stop, none of its steps is
  left out.
- Tested: the length that Grow offers is the least that gets the hair through that step.

**A Join bands several sections as one bundle.** Each section that it names first finishes its own
steps, and its own Joins. Loose hair is then combed to the ring, as by Gather, and gathered hair is
carried there, as by Pin. A braided or tied length that's longer than the way is kept whole, and the
extra hangs as slack before the band.

The joining section's later steps work on the whole bundle, their figures cover all of it, and that
section decides whether the ends are tucked in. Locks stay in their own sections, and each pays for
its section's steps, its way to the ring and the shared steps. A Join that names nobody bands just
its own hair. A section with no locks adds nothing, and its Joins aren't done.

If a lock can't reach the ring, or a named section stopped earlier, the joining section stops at the
Join, and all the hair stays as it was before it. In a later step, the whole bundle stops when any
lock runs out. The message names the sections at fault, and offers Grow for just those that are too
short for that step. One that stopped earlier keeps its own message and Grow.

- Proved: a Join is given the hair of just the sections that it names, and each lock comes with what
  its own section's steps left. Hair that stopped is never taken.
- Tested: what a Join costs, its slack, the figures, who tucks in the ends, and which sections a stop
  names. Growing just those finishes the step, and a centimeter less for any of them doesn't. In
  random joined styles, each lock is drawn once, from its root and at its length, and each pass
  that's in plain view on the head reads as stated.

**A section is named by one Join at most, and is never joined to itself,** even through others. One
that would break this can't be ticked, and the page says why. Removing a section drops it from any
Join, and the other names keep meaning the same hair. Removing a Join frees its sections, and
Mirror's copy of a Join names nobody. Sections that no Join connects don't affect each other.

- Proved: no style has a section that's named by two Joins, a circle of Joins, or a name that has no
  section. Removing a section and Mirror change the names just as above. While no lock is moved or
  cut, how a section is worked depends only on its own steps and those of the sections that its Joins
  lead to.
- Checked at run time: a change to a section's steps is checked against the first rule on every call,
  and a save that breaks it is refused as it's loaded.
- Tested: the page refuses just the ticks that would break the rule. Cutting a section affects only
  those that it's joined to. In a hundred styles without a Join, the sections that aren't on her
  right have the same totals for their figures, stops and shapes as before there were Joins.

**A braid to the ends has as many whole passes as all of its locks have hair for,** up to 80. After a
Join, that's the whole bundle. It's a finished braid, drawn and charged just as one set by hand to
that number, and it keeps no hair back for later steps. It reads like "11 passes to the ends", with no
number if it isn't reached. Unticking brings back the number that was set, and Mirror copies the tick.

If there's no hair for even one pass, the rule for short hair holds: the section stops at the braid,
which is listed with no number, and Grow offers enough for one pass.

A later step may run out too, and then longer hair makes a longer braid. Grow allows for that, and
offers a length that really finishes the step. If growing the sections that are too short can't
finish it, the message says so, and has no Grow for hair that goes through the braid.

Grow never leaves unwoven the French braid whose passes it offers to finish. A longer braid leaves it
less room, so it may end up with fewer passes, and if it would have none, the message is the same. One
that's already "not woven" is offered the length that gets the hair to its ring.

- Proved: a ticked Braid is worked and charged as a plain Braid of the same weave, and no other step's
  settings change. Mirror copies the tick.
- Tested: that its number is the right one. In random joined styles, the braid is finished, it has 80
  passes at most, and below that one more pass runs out.
- Tested: Grow's offers get the hair through the step, and where one section is short, its offer is
  the least length that does so. A French braid that had passes still has one, whether one of its
  stop's buttons is pressed or all of them.
- Tested: Undo, a reload and the lookbook keep the tick, and an old save opens unticked.

**Mirrored sections are listed alike, but for left and right.** Two that mirror each other in locks,
lengths and steps, and are joined to no other, have the same passes, figures, stop and Grow. At full
gravity their bundles, slack loops included, hang as mirror images.

Both keep the stated sequence, unmirrored. So the bumps of their passes are at different places, and
if a braid has to be drawn narrower, the two may differ a little in width. Free ends needn't match.

- Tested: in random mirrored pairs, the notes and Grow's offers are the same, each lock has just what
  its opposite has left, and the middle lines of the bundles are mirror images. The outlines of
  Lantern Loops are compared on its sheet, at three levels.

**The sheet's key letters every patch,** which is locks of one section that touch along a side. Where
patches are crowded, letters that would touch are drawn smaller until they don't, and none is left
out. In the notes, a figure stays on one line with its "cm".

- Tested: on random scalps, each patch holds just one letter, which is its section's, overlaps no
  other and is at least half the full size. In the twelve looks, all are of full size and clear of the
  partings. Confluence's are found on the canvas, with the wash on and off, by their ink alone.

**Removing a section's only Coil unticks "Tuck in the ends",** whoever ticked it, and one Undo brings
back both. Removing any other step leaves the box alone.

- Proved: removing a step takes out just that step, and unticks the box just if it was the only Coil.
- Tested: the button that does it, and Undo.

## Choices that the brief left open

- A coil or a pin after a braid lays down the braid itself, and takes more hair only once that's used.
- A step that needs a bundle first gathers loose hair in the middle of its section.
- A French braid in loose hair starts at the edge of its section that's opposite its ring, or at the
  front edge if the ring is in the very middle.
- A new Join's ring is at the nape. Carried hair comes down to the scalp at the band, so its way is a
  little shorter than a Pin's, and the band takes 1.6 cm more. Later steps are as after a Gather.
- Until its Join is done, a named section hangs as its own steps leave it, and tucks in its own ends.
- A Join in a section with no locks still holds its names. Remove that section to free them.
- On the sheet, long hair gets a taller stand. The side that's chosen lasts until a reload.
- A new coil tucks in its ends, which makes a small knot. Untick that to let them fall.
- Curl spends length, so curly hair hangs shorter. It shapes only the free ends.
- Hair falls around the mannequin, which is tested for loose locks and slack loops. A very large bun
  at the nape can sink 2 cm into her, and sections and a Join's loops can pass through each other.

## Limits

The owner has chosen to keep these.

- **A light braid may show its back.** Near zero gravity, about one plain braid in four does for some
  passes. At 50 to 70%, under one in a hundred hangs with its back out for most of its length.
- **A braid isn't charged for its bends.** So a lock can give out early, the ends aren't quite as
  listed, and a braid may be drawn narrower.
- **Loose hair doesn't always cover a braid that's under it.** A braid at the nape is painted over the
  hair that falls on it in the back view, but is hidden by that hair in the side view.
- **The page doesn't say when it can't read a save.** It opens at the first look, or leaves the
  portrait out. Only another version of the page or an edit by hand makes one.
- **A braid to the ends keeps no hair back.** So a Tie or a Join after it may run out, with no Grow.
- **A kept portrait doesn't keep its floating pose.** The lookbook has only the style, so light hair
  lies differently each time that it's inked.
- **A large lookbook opens slowly.** With 200 portraits, it takes about 7 seconds.
- **A Join is listed with every section that it names,** even an empty one, which isn't on the sheet.

## The code

| In site/src | |
|-|-|
| rules/ | The style, the weaves, what a Join may name and the ledger of length, with most of the claims. |
| shape/ | Turns steps into moves, and moves into lines in space. The stop's claims are in route.stet, and Grow's lengths come from offers.stet. |
| picture/ | Turns those lines into flat marks, and paints them. |
| page/ | The state, the views and the sheet. |

The page uses Stet's look, icons, dialogs, menus, toasts, tooltips and shortcuts, and extra/sortable,
extra/gestures and extra/undo. It leaves out extra/zoomable, since a drag here turns the head, and
extra/data_table, since the steps are a list to put in order and not a table to sort. A Join's
sections are plain checkboxes and not a MultiSelect, since there are seven at most, and each has to
show why it can't be ticked.
