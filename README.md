# Rows of Paper Fringe

A drawing game, and a tribute to the fringed paper costumes of Junkanoo in the Bahamas. You're shown
a design, and you draw up to eight colored guides. Rows of fringe spread from each guide until they
meet another color, so the guides decide both the borders and the grain. Then the panel dances down
Bay Street, and the judges count the cells that you got right.

It's written in Stet, whose pages are experimental. It has been tried only in Chromium.

    stet run --watch                  # serves it at http://127.0.0.1:8080 (needs Node 22.15 or later)
    stet prove --thorough             # proves the claims
    stet test --thorough --scripts    # runs the tests (needs Chromium and Python 3)
    slow/designs-in-js.sh             # checks the designs in JavaScript too
    slow/real-browser.py              # tries a killed browser, a busy tab, quick taps and the drums
    stet release                      # writes the site to site/dist

## How to play

- Pick a paper and drag on the panel. A tap makes a dot, and Shift makes a straight line.
- Colors meet halfway between their guides, so draw on each side of a border, and not along it.
- **Repeat** mirrors or turns your stroke, and starts out as the design's own symmetry.
- **Outline** traces the design, **Misses** dots the wrong cells, and **Hint** shows the designer's
  guide for the paper that you're holding. They cost nothing.
- Point at a guide's small picture, or tab to it, to see it on the panel, and press it to **pick** it.
  Then drag a handle to bend it, or anywhere else to move it, and watch the score. A small handle
  makes a new corner. Paper and Repeat change it, Remove or Delete takes it away, and Done or Escape
  puts it down.
- **Larger** (+ or =) and **Smaller** (-) resize the whole picked guide about the middle of the panel,
  by about a twentieth for each press.
- The arrows move a picked guide two cells, or half a cell with Shift. Space steps through its
  handles, for the arrows to move, and then back to the whole guide.
- Any change can be undone until you leave the panel, or another tab changes it.
- **Join the parade** to be judged. Ribbons go to 70%, 80%, 90% and 95%.
- Without a pointer, tab to the panel and use the arrows. Space pins a corner, and Enter ends a guide.
  Escape or Undo drops an unfinished line. Otherwise it waits while you do other things, and a click
  on the panel ends it.

There are 999 numbered designs on nine motifs, and a free panel with no design. The browser keeps
each panel's guides and its best score in a parade, even if it's killed.

## Limits

- When two tabs change one panel while one is still busy, the later save may win. A change keeps a
  tab busy for up to a second and a half, with the longest scribbles.
- Undo ends at a reload or on leaving the panel, so Clear and then Next panel is final.
- If the storage is full, there's only a notice, and what wasn't saved goes when the panel is left.
- A busy page can keep a curve's shape only if the browser tells it of the moves that it merged.
  Chromium does, on https or localhost.
- A browser numbers a finger's taps only once it has lifted, by when the panel has taken the tap. So
  there, a finger's second tap is known only by the 0.6 seconds and 30 pixels.
- An open parade may record a best score for what another tab draws, since the player did earn it.

## The rules that it keeps

1. Every cell takes the color of its nearest guide, and a tie goes to the earlier stroke.
2. No cell is covered twice or left bare.
3. The match is an exact count of the cells whose color is right.
4. An adjustment changes only the picked guide, which keeps its place in ties. Moving never changes
   its stroke's shape.
5. An adjusted panel has just the colors and score of the same strokes laid afresh in that order, and
   reopens the same.
6. One Undo takes back one whole adjustment, and a dropped drag leaves no trace.
7. Smaller restores exactly a guide that Larger has just changed.

The brief leaves some things open, and they're settled like this:

- The panel is 100 cells square, and distance is measured from the middle of a cell, in whole-number
  fractions, so a tie is a real tie.
- A panel with no guides is bare cardboard. It scores 0, and can't parade.
- A stroke is tidied into straight runs between points that are half a cell apart at the finest, and
  its repeats are rounded to the same grid. That's the guide, and it's shown as a beaded cord.
- The same moves lay or adjust a guide in the same way, however busy the page is and however late it
  shows. Taps and drags take effect in the order that they were made.
- Corners that are pinned with the keys aren't tidied, unless there are over 120 or a drag is added to
  them. So pinning a hint's corners gives just that guide, where dragging through them can leave a few
  dozen cells wrong.
- A repeat that lands just halfway between two points takes the one that's anticlockwise about the
  middle. So in half cells, three turns repeat a dot at (100, 1) at (186, 149) and (14, 150).
- A stroke's repeats are all one guide. One that's turned past the edge still counts from there, and
  its rows run right up to the edge, as full as anywhere else.
- A stroke can be 500 cells long.
- Where two cords cross, the earlier lies on top.
- While its panel is open, a line that the keys began is lost only by Escape or Undo, which then takes
  back nothing else. It waits, still shown, wherever the focus goes, and through removing, clearing,
  the help and the parade, which doesn't judge it. Redo does nothing meanwhile. It isn't saved, so a
  reload drops it, and so does leaving for another panel or the gallery.
- A waiting line is shown with the paper and repeat that are chosen for drawing, and laid with those
  that are chosen when it ends. Back on the panel, the keys go on from its last corner. A drag adds to
  it, with or without Shift, and a touch that's interrupted leaves it as it was.
- If another tab has taken the last place, ending a line lays nothing, however it was drawn. The page
  says that the panel is full, and the line waits, with its last corner, to be ended when there's room.
- One press, single or double, removes one guide at most, and a press on a button or a link never also
  draws on the panel or moves a guide.
- The rest of a double press is any press within 0.6 seconds and 30 pixels of the press that counted,
  or one that the browser calls that press's second click. A dropped press doesn't prolong the time,
  so a slow third tap is a press of its own.
- After a press that changes the screen, opens or closes the help, or is on a guide's picture, Remove,
  Done or Clear, the rest of a double press does nothing, wherever it lands, even if it slides. After
  any other button, it's dropped only on the panel and on Clear. Undo, Redo, Larger, Smaller and the
  arrows between panels count every press of a run.
- Undo and Redo stay put through a run of presses, on any screen, however it's scrolled. The page moves
  to make up for what a step changes. If a step puts the picked guide down, a phone on its side keeps
  the tools beside the panel. Both last until a guide is picked, or the window's width changes.
- In high contrast, the papers and the guides' pictures keep their colors. Each has an edge, and the
  chosen one has a ring.
- A numbered design never changes, since saved guides and best scores are measured against it.
- Two tabs on one panel add to each other's guides. If a tab finds that it missed the other's work,
  it catches up, and drops any step but a new line, since that step was meant for what it showed.
  A tab writes the guides only when its own player changes them.
- A panel starts from what earlier versions of the page saved. From its first change on, it's saved
  in a place that those versions don't read.
- Saved work is checked as it's read. If it's damaged, or has more than eight strokes or a point off
  the panel, the panel opens without it, with a notice. That goes for what earlier versions saved too.
  The notice goes when it's dismissed or the panel is changed. It comes each time that the panel is
  opened until a change has been saved, and the unreadable text is still kept after that.

### Adjusting a guide

- Pressing a guide's picture picks it and focuses the panel, which then draws no new line. Done or
  Escape puts it down. So does anything that adds or removes guides, the parade, leaving, reloading
  and another tab's change. That last drops any unfinished adjustment, however late it's learned of.
- The stroke as drawn has a handle at each corner, and one midway along each run of ten cells or more,
  which makes a new corner unless it ends up where it was. A press takes the nearest handle within 14
  pixels, or 22 for a finger, and the earlier in a tie. The handle moves as far as the pointer does.
- A bend stays on the panel, and can't make a 121st corner or lengthen a stroke beyond 500 cells. The
  handle stays where it last fitted, and the page says why. A stroke that rounding left a little over
  500 cells can be bent in any way that makes it no longer.
- Any other drag moves the whole guide, so that the copy nearest the press follows the pointer. The
  press is taken to the nearest half cell, and the stroke as drawn wins a tie. That stroke moves by
  half cells, and stops at the edge, across and down separately.
- A press is a tap, and changes nothing, until it has gone 3 pixels, or 6 for a finger.
- Larger takes every corner of the stroke as drawn to 21/20 of its distance from the middle of the
  panel, and Smaller to 20/21, even when a handle is marked. Across and down are each rounded to the
  nearest half cell, and halfway goes away from the middle. Corners that come together are both kept.
- So a corner that's less than 5 cells from the middle, across or down, doesn't move that way, and
  there's no message. Larger needn't restore what Smaller changed, though Undo does.
- Larger changes nothing if it would put a corner off the panel, or lengthen the stroke beyond 500
  cells, and the page says why. Stopping just that corner at the edge would bend the guide, and
  Smaller couldn't restore it. A repeat may pass the edge, as ever. Smaller is never refused.
- Every click or tap on Larger or Smaller counts, and the buttons stay where they are. The rest of a
  double press on a guide's picture is still dropped if it lands on one. A held key counts once, and
  with Ctrl or Command the keys are left to the browser.
- Each drag, arrow press, Larger, Smaller, or change of paper or repeat is one step, and is saved.
  Whatever leaves the guide as it was is no step, and keeps Redo. Undoing or redoing an adjustment
  keeps the pick.
- During a drag, the colors, misses and score are what letting go would give, and nothing is saved or
  judged. Escape, Undo or an interrupted touch drops just the drag. Redo, Paper, Repeat, Larger,
  Smaller, Space and the arrows do nothing meanwhile.
- A held arrow is like a drag: it's one step, saved when it's let go, and Escape or Undo drops it.
  Another key, a press or a loss of focus ends it as letting go would.
- Only Space marks a handle. The mark goes back to the whole guide if its handle goes, or if Undo or
  Redo changes the number of corners.
- Paper, Repeat and Hint follow the picked guide. A waiting line keeps the paper and repeat that were
  chosen for drawing. Escape drops a drag first, then the pick, then the line, one for each press.
  Putting a guide down that way focuses the panel. Undo drops a drag first, and then the line, before
  it takes back an adjustment.
- A click on a button, other than a guide's picture, takes the keys from the panel, so the arrows and
  Space wait until it has the focus again. Backspace removes nothing.
- On a phone, picking scrolls the panel, Larger, Smaller, Remove and Done into view, and the score if
  there's room.

### What's proved

`stet prove` shows these for all inputs. They're about the game's rules, and not the page. It's only
tested that each press, key or drag reaches the right rule, once and for the right guide, and that
the answer is shown and saved. Nor do the proofs rule out a crash or a hang.

- From the first guide on, each of the 10,000 cells belongs to exactly one guide, and has its color.
  That's the guide nearest to the cell's middle, by true distance, and the earliest in a tie.
- A guide that runs through the middle of a cell loses it only to an earlier one that does too. A new
  guide changes no cell but those that it takes. The same guides, in the same order, always give the
  same colors.
- A guide has its stroke's paper. It's the stroke, just where that lies, with all of its repeats and
  nothing else. The turns are evenly spaced, and a mirror image is exact. A turned corner is rounded
  to the nearest half cell, with halfway settled as above. The table of sines and cosines that turns
  it is only tested.
- After any adding, adjusting, removing, clearing, undoing or redoing, the colors come from just the
  strokes that remain, in their order. A stroke is added unless there are eight already.
- Undo takes back the latest change to the guides, and Undo and Redo take each other back. With no
  step to take, as on a panel that has just been opened, they leave the guides alone. Going back
  several steps is only tested, and so is dropping a drag or a waiting line first.
- Adjusting a guide changes no other, and keeps its place in ties. One Undo takes it back. If the
  guide ends up as it was, nothing changes, and Redo is kept.
- The colors that are worked out during a drag are those that letting go would give, and those of the
  same strokes laid afresh.
- A move shifts every corner equally, by the amount asked or until one meets the edge, across and down
  separately. A bend moves or makes just one corner. No drag changes a paper or a repeat, and only
  dragging a handle changes a shape.
- Larger and Smaller keep the paper, the repeat and every corner. They take each corner to 21/20 or
  20/21 of its distance from the middle, rounded as above.
- Smaller, straight after Larger has changed a guide, gives back just the guide that there was before.
  The other way round isn't always exact. Smaller is never refused, and never lengthens a guide.
- Larger is refused if a corner is within two cells of an edge. That it goes ahead otherwise, unless
  the stroke would grow past 500 cells, is only tested. So is when a bend is refused.
- Adding to an unfinished line, by the keys or a drag, never changes it up to its last pinned corner.
  Tidying it when it's laid may, and that's only tested.
- The score is the number of cells whose color is the design's. It's 10,000 just when all of them are.
  The ribbon is the highest that the score reaches, and the next is the lowest that it doesn't.
- In every design, the designer's own strokes, in their order, score 10,000. That a player can lay
  them is only tested.
- Each cell's backing, and each tuft that grows from it, is given that cell's paper. Painting them is
  only tested.

### What's only tested

- The table of sines and cosines. Every point of the panel is turned by every angle, and compared
  with a plain turn in floats.
- The tables that say how each repeat turns or mirrors, and what each ribbon takes. The claims read
  the same tables as the code.
- That all 999 designs can be made, stay as they are, and have hints that can be pinned exactly.
  site/src/designs/fingerprints.txt has a fingerprint of each one's hints and cells.
- How a drag or the keys make a stroke, and that the repeats shown meanwhile are those that get laid.
- That a line waits, through every button but Undo, and through mixed errands.
- That one press picks or removes one guide, for nine ways of pressing with a mouse, a finger and the
  keys. That the rest of a double press is dropped, for every link and every button of the workshop,
  on a phone either way up. Those tests set the time of each tap, and the scripts in test/ and slow/
  use the browser's own stamps and click counts.
- That Undo and Redo stay put, on ten screens that are each scrolled two ways.
- That a busy page lays the same guides. Scripts in test/ draw, adjust and tap on a frozen page and on
  one that keeps up, and compare the two.
- The papers and the guides' pictures in high contrast, by the screen's pixels, on dark and on light.
- Where the handles are, which handle or copy a press takes, how far a drag asks to go, and when a
  bend is refused.
- That each press of Larger or Smaller counts once, and that the buttons stay put, on six screens.
  Only slow/real-browser.py sees that the browser gets its zoom keys.
- That a dropped drag leaves no trace, and what puts a guide down. One run of 120 mixed acts on the
  page is compared with a plain list of versions, each laid afresh.
- Long runs of changes, Undo and Redo, against a plain list of versions.
- Where the tufts go. On generated panels, no cell grows two, no tip reaches more than a cell past a
  border, and strands come within 0.7 of the middle of every cell that's off a cord. A guide past the
  left edge has the same tufts as it would in the middle.
- The pictures. For a few panels, the middle of every cell is read back from the board, the dancer
  standing still and the saved picture. None may be bare or the wrong color, except that a cord hides
  the cells beside it, and strands may overhang 3% of the cells along borders, or 10% on the dancer.
  The misses are read back in every cell, and the design in every cell off its outline. Growing and
  dancing are looked at only in a few spots.
- The rest of what the page shows, and that it hands the rules the right strokes. Page tests draw
  with a mouse, fingers and keys, and read back the figures.
- Saving, the notice of an unreadable save, best scores, two tabs on one panel, small screens, and
  the setting for less motion. Only slow/real-browser.py kills the browser, or slows a second tab.

Nobody has listened to the drums. slow/real-browser.py checks that they sound, and aren't clipped.
Speed was measured only without a GPU, where the parade ran at about 15 frames a second, nearly all
of it spent filling pixels. With eight of the longest scribbles, each turned eight times, removing a
guide took about a second and a half, an arrow up to a second, Larger or Smaller about half of one,
and each move of a drag a tenth. With eight guides of 15 corners, each turned six times, a drag ran
at 60 moves a second, or 30 with Misses.

## The code

| In site/src | What's there |
|-|-|
| rules/ | Distance, the panel, strokes, repeats, adjusting, undo and the score. Start with panel.stet |
| designs/ | The motifs. A design is itself a panel, fringed from guides that are hidden |
| art/ | Where the tufts go, and how they, the dancer and the street are painted. Also the music |
| views/ | The three screens, and session.stet, which has the state of the open panel |

The page uses Stet's look, icons, dialog, tooltips, toasts, shortcuts and extra/undo. It leaves out
extra/gestures and extra/zoomable, which turn a drag into panning, since here a drag has to draw.
Nor does extra/gestures suit adjusting: it takes a mouse's drag of half a cell for a tap. Stet's own
guard against a double press lasts half a second, and is for controls. views/press.stet also covers
slower taps, and the panel, whose pointer events views/pointer.stet puts in order.
