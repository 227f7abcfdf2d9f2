# Rows of Paper Fringe

A drawing game, and a tribute to the fringed paper costumes of Junkanoo in the Bahamas. You're shown
a design, and you draw up to eight colored guides. Rows of fringe spread from each guide until they
meet another color, so the guides decide both the borders and the grain. Then the panel dances down
Bay Street, and the judges count the cells that you got right.

It's written in Stet, whose pages are experimental. It has been tried only in Chromium.

    stet run --watch                  # serves it at http://127.0.0.1:8080 (needs Node 22.15 or later)
    stet prove --thorough             # proves the claims
    stet test --thorough --scripts    # runs the tests (needs Chromium)
    stet release                      # writes the site to site/dist

## How to play

- Pick a paper and drag on the panel. A tap makes a dot, and Shift makes a straight line.
- Colors meet halfway between their guides, so draw on each side of a border, and not along it.
- **Repeat** mirrors or turns your stroke, and starts out as the design's own symmetry.
- **Outline** traces the design, **Misses** dots the wrong cells, and **Hint** shows the designer's
  guide for the paper that you're holding. They cost nothing.
- Press a guide's small picture to remove it. Any change can be undone until you leave the panel.
- **Join the parade** to be judged. Ribbons go to 70%, 80%, 90% and 95%.
- Without a pointer, tab to the panel and use the arrows. Space pins a corner, and Enter ends a guide.

There are 999 numbered designs on nine motifs, and a free panel with no design. The browser keeps
each panel's guides and its best score in a parade.

## The rules that it keeps

1. Every cell takes the color of its nearest guide, and a tie goes to the earlier stroke.
2. No cell is covered twice or left bare.
3. The match is an exact count of the cells whose color is right.

The brief leaves some things open, and they're settled like this:

- The panel is 100 cells square, and distance is measured from the middle of a cell, in whole-number
  fractions, so a tie is a real tie.
- A panel with no guides is bare cardboard. It scores 0, and can't parade.
- A stroke is tidied into straight runs between points that are half a cell apart at the finest, and
  its repeats are rounded to the same grid. That's the guide, and it's shown as a beaded cord.
- A repeat that lands just halfway between two points takes the one that's anticlockwise about the
  middle. So in half cells, three turns repeat a dot at (100, 1) at (186, 149) and (14, 150).
- A stroke's repeats are all one guide. One that's turned past the edge still counts from there.
- A stroke can be 500 cells long.

### What's proved

`stet prove` shows these for all inputs, in site/src/rules. They're about calls that return.

- From the first guide on, each of the 10,000 cells belongs to exactly one guide, and has its color.
  No guide is nearer to the cell, and every earlier guide is farther.
- The distance used is the true distance from a point to a segment.
- A guide that runs through the middle of a cell loses it only to an earlier one that does too, and a
  new guide changes no cell but those that it takes.
- After any adding, removing, clearing, undoing or redoing, the panel is fringed from just the
  strokes that remain, in their order, and there are at most eight.
- The score is the number of cells whose color is the design's. It's 10,000 only if all of them are,
  and the ribbon is the highest that the score reaches.

### What's only tested

- Where the middle of each cell is, and the one line that compares two fractions. The claims use both.
- How a drag becomes a stroke, and where its repeats go.
- That Undo and Redo bring back the right strokes.
- That the designer's own strokes score 100%, which is tried for the first nine designs.
- All that the page shows. Page tests draw with a mouse, fingers and keys, and read back the figures
  and the canvases' colors. The score is by cells, and the picture follows them closely, but a
  strand's tip can overhang a border by about a cell.
- Saving, two tabs on one panel, small screens, and the setting for less motion.

Nobody has listened to the drums, and no test hears them. Speed was measured only without a GPU,
where the parade ran at about 15 frames a second, nearly all of it spent filling pixels. With eight
of the longest scribbles, each turned eight times, removing a guide took about a second and a half.

## The code

| In site/src | What's there |
|-|-|
| rules/ | Distance, the panel, strokes, undo and the score. Start with panel.stet |
| designs/ | The motifs. A design is itself a panel, fringed from guides that are hidden |
| art/ | Where the tufts go, and how they, the dancer and the street are painted. Also the music |
| views/ | The three screens, and session.stet, which has the state of the open panel |

The page uses Stet's look, icons, dialog, tooltips, toasts, shortcuts and extra/undo. It leaves out
extra/gestures and extra/zoomable, which turn a drag into panning, since here a drag has to draw.
