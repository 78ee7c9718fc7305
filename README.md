# The Braid Portrait Salon

A page for designing hairstyles that make sense from every side. Part the scalp into sections, give
each a chain of steps, lower the gravity, and save an inked sheet with front, side and back views.

It's written in Stet, whose pages are experimental, and has been tried only in Chromium.

    stet run --watch    # serves it at http://127.0.0.1:8080, with Node 22.15 or later
    stet test           # the page tests need Chromium
    stet prove

## Using it

- **Turn the head** by dragging it, or with the arrow keys.
- **Divide the scalp** on the chart. Drag a line to part a section, or use Brush to move locks into
  the chosen one. New has partings that need no pointer, and Mirror copies a section's steps to the
  other side.
- **Give a section steps:** gather, braid, French braid, coil, pin and tie. Each lists the hair that
  it uses, from the least to the most that any lock spends. Drag a step's ring to move it on the
  head, and click an "over" or an "under" to change a braid's sequence.
- **Set the curl and the gravity,** and then **ink a sheet**. Saving it downloads a PNG, and keeps the
  style in the lookbook, beside ten looks to start from.

The style is saved in the browser as you go, and Ctrl+Z undoes any change to it.

## The rules

**Every lock grows from exactly one section.** There are 192 locks, and up to eight sections.

- Proved: each lock belongs to a section that exists, and is in that section's list and no other,
  however the scalp is divided.
- Tested: each lock is posed once, starting at its own root, and a save that breaks the rule is refused.

**Every lock keeps its length.** Only the length slider and the Grow button cut or grow hair. A lock
that's brushed or mirrored into another section takes its length with it.

- Proved: adding, brushing and removing sections, and changing their steps, leave every length alone.
  What a lock is charged and what it has left add up to its length, and it never overspends.
- Tested: the charges themselves, and that the line of each lock measures its length at any curl and
  gravity. The listed figures measure a braid as if it were straight, so the ends of a bent one are
  drawn a few centimeters longer or shorter than listed. A lock that this uses up ends out of sight,
  inside its strand.

**Braids follow their stated sequence.** A pass carries the outer strand on one side across its
neighbors, and the sides take turns. Left and right are as you face the braid.

- Proved: in every pass of every weave, the carried strand goes over or under each neighbor just as
  stated, no other strands cross, and no two end up in one place.
- Tested: the curves and the order of painting agree with that. The test reads the sequence back from
  the picture of a hanging braid.

**The page and the sheet say what was really woven.** A French braid has as many passes as fit between
its ring and the end of the work before it. It's listed with that number, which is the number that it
would have had if the hair runs out in it or before it.

So a French braid needs room, and may have none if the steps before it reach its ring, or the ring is
where it starts. If not one pass fits, the hair is only carried to the ring and banded there, and the
step is listed as "not woven", with no sequence. If its section gets through that step, the page and
the sheet also warn of it. Longer hair wouldn't help, so there's no Grow button, and later steps are
still done.

- Tested: every finished step that states a sequence is in the posed hair, in that sequence and for
  just that many passes. The page and the sheet have the same words for each step, and the same
  warnings.

**When the hair is too short, the style stops and names the step.** A section stops as soon as any one
of its locks runs out. A braid keeps its whole passes and a coil its whole quarter turns, later steps
aren't done, and the ends hang free. Other sections carry on.

- Proved: a section's work stops at the first move that some lock can't pay for, and at no other, and
  the step that's reported is that move's.
- Tested: turning steps into moves, the words on the page and the sheet, and that the length which a
  stop asks for is the least that finishes its step.

## Choices that the brief left open

- A coil or a pin after a braid lays down the braid itself, and takes more hair only once that's used.
- A step that needs a bundle first gathers loose hair in the middle of its section.
- A new coil tucks in its ends, which makes a small knot. Untick that to let them fall.
- Curl spends length, so curly hair hangs shorter. It shapes only the free ends.
- Hair falls around the mannequin, but sections can pass through each other.

## The code

| In site/src | |
|-|-|
| rules/ | The style, the weaves and the ledger of length. All of the claims are here. |
| shape/ | Turns steps into moves, and moves into lines in space. |
| picture/ | Turns those lines into flat marks, and paints them. |
| page/ | The state, the views and the sheet. |

The page uses Stet's look, icons, dialogs, menus, toasts, tooltips and shortcuts, and extra/sortable,
extra/gestures and extra/undo. It leaves out extra/zoomable, since a drag here turns the head, and
extra/data_table, since the steps are a list to put in order and not a table to sort.
