# Rows of Paper Fringe

This is a drawing game, and a tribute to the fringed paper costumes of Junkanoo in the Bahamas. You
try to match a design by drawing up to eight colored guides. Rows of fringe spread from each guide
until they meet another color, so the guides decide both the borders and the grain. Then the panel
dances down Bay Street, and the judges count the cells that you got right. There are 999 numbered
designs, and a free panel that has none.

To play, run `stet run --watch` in this folder, and open http://127.0.0.1:8080. That needs Stet, and
Node 22.15 or later.

## A first game

You'd usually choose a paper and drag on the panel. This game uses the keys, so that you get just
these scores.

1. Click **Start fringing** to open No. 1, and move the mouse off the panel. Press Tab until the panel
   has a ring around it.
2. Press Enter to lay a Red dot in the middle. Red covers the whole panel, and 158 cells are right.
3. Press 2 for Gold. Press Up 6 times, Space to pin a corner, Up 14 times, and Enter. The line is
   repeated five times around the middle, and 2,527 cells are right.
4. Press 3 for Aqua. Press Right 4 times, Up 4 times and Space. Then press Right 4 times, Down 14 times
   and Space. Then press Right 14 times and Enter. That makes 7,920.
5. Press 4 for Blue. Press Left 7 times, Up 9 times and Enter. That makes 9,607.
6. Click **Join the parade**. The judges give you 96.07%, and the ribbon for Best on Bay Street.

Colors meet halfway between their guides, so draw on each side of a border, and not along it. If
you're stuck, **Outline** traces the design, **Misses** dots the wrong cells, and **Hint** shows the
designer's guide for the chosen paper. They cost nothing. **How to play** lists the keys.

## The rules

### Colors and the score

- The panel is 100 cells square. Every cell takes the color of the guide that's nearest to its middle,
  and a tie goes to the earlier guide. Distances are exact, so a tie is a real tie.
- No cell is covered twice or left bare. The exception is a panel with no guides, which scores 0 and
  can't parade.
- The score is an exact count of the cells whose color is right. Ribbons go to 70%, 80%, 90% and 95%.
- A numbered design never changes, since saved guides and best scores are measured against it.

### Drawing

- A drag draws a stroke of up to 500 cells, Shift makes it straight, and a tap makes a dot. With the
  keys, the arrows move, Space pins a corner and Enter ends the line.
- A stroke is tidied into straight runs, with its corners on a grid of half cells. Pinned corners
  aren't tidied unless there are over 120 or a drag is added, so a hint can be pinned exactly.
- **Repeat** mirrors or turns a stroke, and starts as the design's own symmetry. A stroke and its
  repeats are one guide, which is shown as a beaded cord. Where cords cross, the earlier lies on top.
- A repeat is rounded to the nearest half cell, with halfway going anticlockwise about the middle. One
  that's turned past the edge still counts from there, and its rows run right up to the edge.

### A line that waits

- A line that the keys began waits, still shown, while you do other things, even the parade, which
  doesn't judge it. Only Escape, Undo, a reload or leaving for another panel or the gallery drops it.
- It's shown and laid with the paper and repeat that are chosen for drawing at the time. The keys go on
  from its last corner, a click or a drag adds to it and ends it, and an interrupted touch leaves it be.
- If another tab has taken the last place, any line that you end waits for room, and the page says so.

### Adjusting a guide

- Point at a guide's small picture, or tab to it, to see it on the panel. Press the picture to **pick**
  the guide. The panel then has the focus, and draws no new line. On a phone, it scrolls into view with
  the guide's buttons, and with the score if there's room.
- Paper, Repeat and Hint follow the picked guide. **Remove** or Delete takes it away, but Backspace
  doesn't. **Done** or Escape puts it down, and so does adding or removing guides, the parade, leaving,
  a reload or another tab's change.
- An adjustment changes only the picked guide, which keeps its place in ties. The panel then has just
  the colors and score of the same strokes laid afresh in that order, and reopens the same.
- Drag a handle to bend the stroke. There's one at each corner, and one midway along each run of ten
  cells or more, which makes a new corner unless it ends up where it was. A press takes the nearest
  handle within 14 pixels, or 22 for a finger, and the earlier in a tie. It moves as far as the pointer.
- A bend stays on the panel, and can't make a 121st corner or lengthen a stroke beyond 500 cells. The
  handle stays where it last fitted, and the page says why.
- Drag anywhere else to move the whole guide, which never changes its shape. The copy nearest the
  press follows the pointer, judged from the nearest half cell, and the stroke as drawn wins a tie.
  That stroke moves by half cells, and stops at the edge, across and down separately.
- A press changes nothing until it has gone 3 pixels, or 6 for a finger. During a drag, the colors,
  misses and score are what letting go would give, and nothing is saved or judged. Redo, Paper, Repeat,
  Larger, Smaller, Space and the arrows do nothing meanwhile.
- The arrows move the guide two cells, or half a cell with Shift. A held arrow is one drag, which is
  also let go by another key, a press or a loss of focus.
- Space marks each handle in turn for the arrows to move, and then the whole guide again. The mark also
  goes if its handle does, or if Undo or Redo changes the number of corners.
- The arrows and Space need the panel to have the focus, which a click on a button takes away. Press
  the guide's picture to give it back.

### Larger and Smaller

- **Larger** (+ or =) takes every corner of the picked stroke to 21/20 of its distance from the middle
  of the panel, and **Smaller** (-) to 20/21, even when a handle is marked. A held key counts once, and
  with Ctrl or Command the keys are left to the browser.
- Across and down are each rounded to a half cell, with halfway going outward. So a corner that's less
  than 5 cells from the middle, across or down, doesn't move that way, and there's no message. Corners
  that come together are both kept.
- Smaller restores exactly a guide that Larger has just changed. Larger needn't restore what Smaller
  changed, though Undo does.
- Larger changes nothing if it would put a corner off the panel or lengthen the stroke beyond 500 cells,
  and the page says why. A repeat may pass the edge. Smaller is never refused.

### Undo and Escape

- Each new guide, removal, Clear or whole adjustment is one step, which one Undo takes back. Whatever
  leaves the guides as they were is no step, and keeps Redo. Undoing or redoing an adjustment keeps the
  pick.
- Each press of Undo drops a drag, or else an unfinished line, or else takes back a step. Redo does
  nothing while there's a drag or a line.
- Each press of Escape drops a drag, or else puts the guide down and focuses the panel, or else drops
  the line. A dropped drag leaves no trace, and an interrupted touch drops one too.

### Quick presses

- The rest of a double press is any press within 0.6 seconds and 30 pixels of the press that counted,
  or one that the browser calls that press's second click. A dropped press doesn't prolong the time.
- It's dropped wherever it lands, even if it slides, after a press that changes the screen, opens or
  closes the help, or is on a guide's picture, Remove, Done or Clear. After any other button, it's
  dropped only on the panel and on Clear. So one press, single or double, removes one guide at most,
  and a press on a button or a link never also draws or moves a guide.
- Undo, Redo, Larger, Smaller and the arrows between panels count every press of a run of their own.
- Undo, Redo, Larger and Smaller stay put through a run. For Undo and Redo the page moves instead, and a
  phone on its side keeps its layout, until a guide is picked or the window's width changes.
- However busy the page is, the same moves give the same guide, and taps and drags take effect in the
  order that they were made.

### Saving and other tabs

- The browser keeps each panel's guides, and its best score in a parade, even if it's killed. A tab
  saves the guides after each step that its own player takes, and at no other time.
- Two tabs on one panel add to each other's guides. Another tab's change drops any unfinished
  adjustment, and earlier steps can no longer be undone. A tab that finds it has missed a change catches
  up, and drops the step that it was taking unless that's a new line.
- A panel starts from what earlier versions of the page saved. From its first change on, it's saved
  where those versions don't read it.
- If a save from any version is damaged, or has over eight strokes or a point off the panel, the panel
  opens without it. A notice stays until it's dismissed or the panel is changed, and comes at each
  opening until a change has been saved. The unreadable text is kept even then.

### High contrast

The papers and the guides' pictures keep their colors. Each has an edge, and the chosen one has a ring.

## Limits

- Stet's pages are experimental, and this one has been tried only in Chromium, with simulated touch.
- Undo ends at a reload or on leaving the panel, so Clear and then Next panel is final.
- If the storage is full, there's only a notice, and what wasn't saved goes when the panel is left.
- When two tabs change one panel while one is still busy, the later save may win. An open parade may
  record a best score for what another tab draws.
- If a finger taps Next panel and then the panel while the page is frozen, that second touch is dropped.
- On the panel, a finger's second tap is known only by the 0.6 seconds and 30 pixels, since a browser
  counts taps after the finger has lifted.
- A busy page keeps a curve's shape only if the browser reports the moves that it merged. Chromium
  does, on https or localhost.
- In light high contrast, the chosen Repeat and Show buttons are marked only faintly.
- Speed was measured only without a GPU. The parade ran at about 15 frames a second, and a drag among
  ordinary guides at 30 to 60. With eight of the longest scribbles, a step took up to a second and a half.

## What's proved

`stet prove` shows these for all inputs. They're about the game's rules and not the page, and they
don't rule out a crash or a hang.

- From the first guide on, each of the 10,000 cells belongs to exactly one guide, and has its color.
  That's the guide nearest to the cell's middle, by true distance, and the earliest in a tie.
- A guide that runs through the middle of a cell loses it only to an earlier one that does too. A new
  guide changes no cell but those that it takes. The same guides, in the same order, always give the
  same colors.
- A guide has its stroke's paper. It's the stroke, just where that lies, with all of its repeats and
  nothing else. The turns are evenly spaced and rounded as above, and a mirror image is exact.
- After any adding, adjusting, removing, clearing, undoing or redoing, the colors come from just the
  strokes that remain, in their order. A stroke is added unless there are eight already.
- Undo takes back the latest change to the guides, and Undo and Redo take each other back. With no step
  to take, as on a panel that has just been opened, they leave the guides alone.
- Adjusting a guide changes no other, and keeps its place in ties. If the guide ends up as it was,
  nothing changes, and Redo is kept. The colors that are worked out during a drag are those that letting
  go would give, and those of the same strokes laid afresh.
- A move shifts every corner equally, by the amount asked or until one meets the edge. A bend moves or
  makes just one corner. No drag changes a paper or a repeat, and only dragging a handle changes a shape.
- Larger and Smaller keep the paper, the repeat and every corner, and scale and round as above. Smaller
  restores what Larger has just changed, is never refused, and never lengthens a guide. Larger is refused
  if a corner is within two cells of an edge.
- Adding to an unfinished line never changes it up to its last pinned corner.
- The score is the number of cells whose color is the design's. It's 10,000 just when all of them are.
  The ribbon is the highest that the score reaches, and the next is the lowest that it doesn't.
- In every design, the designer's own strokes, in their order, score 10,000.
- Each cell's backing, and each tuft that grows from it, is given that cell's paper.

## What's only tested

- The proofs rely on tables that are only tested: the sines and cosines, how each repeat turns or
  mirrors, and what each ribbon takes.
- Tests alone check how a line is tidied into a stroke, where the handles are, what a press takes hold
  of, and how far a drag asks to go. The same goes for when a bend is refused, for Larger going ahead
  unless the edge or the length stops it, and for going back several steps.
- All 999 designs are tested to be the same as when they were first made, and to have hints that can be
  pinned exactly.
- Nothing about the page is proved. Tests use a mouse, fingers and keys to see that each press reaches
  the right rule, once and for the right guide, and that the answer is shown and saved. They cover the
  first game above, waiting lines, dropped drags, quick presses, two tabs, damaged saves, small screens
  and the setting for less motion.
- Where the tufts go and how they're painted is only tested. For a few panels, every cell is read back
  from the board, the still dancer and the saved picture. A cord hides the cells beside it, and strands
  may overhang 3% of the cells along borders, or 10% on the dancer. Growing and dancing are looked at in
  only a few spots.
- The scripts in test/ try a frozen page, the browser's own click counts, its scroll bar and high
  contrast. Only slow/real-browser.py tries a killed browser, a slow second tab, the zoom keys and the
  drums. It checks that they sound and aren't clipped, but nobody has listened to them.

## The code

    stet prove --thorough             # proves the claims
    stet test --thorough --scripts    # runs the tests (needs Chromium and Python 3)
    slow/designs-in-js.sh             # checks the designs in JavaScript too
    slow/real-browser.py              # runs the slow browser tests
    stet release                      # writes the site to site/dist

| In site/src | What it holds |
|-|-|
| app.stet | It chooses among the welcome, the workshop and the parade, by the address. |
| rules/ | These are distance, strokes, repeats, adjusting, undo, the score and the advice. Start with panel.stet. |
| designs/ | These are the motifs. A design is itself a panel, fringed from guides that are hidden. |
| art/ | This places the tufts, paints them with the dancer and the street, and plays the music. |
| views/ | These are the three screens and their parts. |
| views/session.stet | It has the acts on the open panel. Their state is in views/session/, where guides.stet takes and saves each step. |
| views/press_listener.stet | It hears every press, for the log in press.stet and the rules in double_press.stet and late_taps.stet. |
| views/drawing_layer.stet | It hands the panel's keys, and its pointer by way of pointer.stet, to drawing.stet and adjusting.stet. |
| views/commands.stet | It lists, hears and runs the keyboard shortcuts. |

A test goes in the .tests file for its subject, so one of a double press goes in
views/double_press.tests. The page tests share site/src/helpers.tests, and the scripts share
test/support/player.py.

The page uses Stet's look, icons, dialog, tooltips, toasts, shortcuts and extra/undo. It leaves out
extra/gestures and extra/zoomable, which turn a drag into panning, since here a drag has to draw. Nor
does extra/gestures suit adjusting, since it takes a mouse's drag of half a cell for a tap. Stet's own
guard against a double press lasts half a second and is for controls, so double_press.stet covers slower
taps and the panel.
