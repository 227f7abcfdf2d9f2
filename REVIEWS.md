# Reviews

## 2027-01-09, at 6db08fd

I found two bugs, both in how presses reach the buttons, and no wrong score. Places are in cells, and
"the first try" is the one in TICKET.md.

### What I tried

It was all on the built site in Chromium, with touch as Chromium simulates it. I didn't check the
drums, or look closely at the painting.

- 1,200 random acts on No. 1, with all seven repeats. After each, the save and the score agreed with
  a separate model in exact arithmetic. Larger and Smaller were right at every half cell, across and down.
- Picking and resizing on 24 screen sizes, on No. 1 and the free panel. The panel and the four buttons
  were in view, and the buttons stayed put.
- +, = and - as seven keyboard layouts and the number pad send them, held, in a drag, and in the help.
- Eight 120-corner scribbles, each turned eight times. Ten quick taps all counted, in 2.4 seconds.
- Two tabs, a killed browser, a save that fails, damaged saves, odd addresses, Clear and Undo, and
  going back from the parade.

### Bug 1: on a phone, Undo slides from under the finger, and the next taps can lose a guide

**Input.** On a touch screen of 412 by 785, lay the first try. Then, with Five turns, lay dots in Red
at (40, 40), Gold at (30, 30), Aqua at (20, 20) and Blue at (70, 70). Pick guide 2, and tap Larger.
Scroll just until the guides' pictures show. Tap Undo four times in one spot, 0.7 seconds apart.

**Right answer.** Four steps back: five guides, a score of 6,992, and Redo brings all four back.
README.md says that "Undo and Redo take a step for every press", and the owner's ticket in 21a2e3f
adds "however fast".

**What it did.** The second tap takes back guide 8 and puts the picked guide down, and Undo jumps 40
pixels up. The third tap picks guide 6, and the page scrolls. The fourth lands on Aqua, and turns that
Gold guide Aqua. There are seven guides, the score is 7,695, and the change is saved. Redo is now off,
so guide 8 can't be brought back. At 768 by 1024, guide 7 turns Blue in the same way.

More often the taps are just lost. Lay only the first try, at 360 by 640, 430 by 932 or 844 by 390, and
do the same with taps 0.3 seconds apart. It should leave one guide and 158. It leaves three and 6,400,
since Undo has moved by 52 to 99 pixels. At 667 by 331 it moves about 300. I didn't see it with nothing
picked, or on an upright phone that was scrolled to the foot of the page.

### Bug 2: a whole run of presses on Larger is ignored, if it starts soon after picking

**Input.** With a mouse, in a window of 1366 by 700, lay the first try on the free panel. Click Gold's
picture three quarters of the way down. After 0.4 seconds, click Larger, 8 pixels below its top edge
and straight below the first click. Click it five more times, 0.3 seconds apart.

**Right answer.** Gold runs from (53, 36.5) to (54, 1.5), as it does if the first pause is 0.7 seconds.
TICKET.md says that "every click or tap counts, however quick".

**What it did.** None of the six clicks counts, and the page says nothing. Gold stays at (53, 39) to
(54, 12). README.md excepts "the rest of a double press", by a rule of 0.6 seconds and 30 pixels that
covers these clicks. But they go on for two seconds, on a different button that the mouse has moved to.

A phone does it too. On No. 1 at 390 by 664, scroll to 65 pixels short of the foot, so that Larger comes
up where Gold's picture was. Tap the picture, and then that spot six times, 0.4 seconds apart. The score
stays 7,290. With 0.7 seconds between taps, it's 6,949.

### For the owner to decide

These follow the tickets or README.md, so I don't count them as bugs. I saw each one.

1. **Should Larger say why it leaves a small guide alone?** Rounding holds still any corner that's less
   than 5 cells from the middle, across and down separately. A ring of radius 4.5 about the middle never
   grows, and nothing says why. Ten presses turn a ring of radius 6 into a cross, with its tips 11 cells
   out and its diagonal corners unmoved. Growing a ring is the ticket's own example.
2. **Is it right that Larger is refused near the edge?** It does nothing to a guide with a corner within
   two cells of an edge, such as Aqua in the first try. The page says why.
3. **Should Larger restore what Smaller changed?** It doesn't always. A dot at (65.5, 50) comes back at
   (66, 50). Undo does restore it.
4. **Should Undo after Larger drop a waiting line?** Pin two corners, pick Gold, press + and then Undo.
   The line goes for good, and Gold stays larger. The ticket in 5d40a0d asks for that, but the latest
   says that one Undo takes back one press.
5. **Should a click on Larger leave the keys with the panel?** Mark a corner with Space, and click
   Larger. The page still says "The arrows move corner 2. Space steps on." But the arrows don't move it,
   and Space presses Larger again, until the panel has the focus back.

## 2027-01-09, a second look, at b8b221c

I found two more bugs, both of which save a guide that the player didn't draw, and no wrong score. The
code is the same as above, so bugs 1 and 2 stand, and the numbers go on from there.

### What I tried

It was all on the built site in Chromium, with simulated touch and no GPU. Nobody has yet listened to
the drums.

- Double clicks and taps on the buttons that open a screen or close the help, on eight screen sizes.
- Curves drawn in real time, at 120 moves a second, while the page was idle and while it was busy.
- 8,640 random acts that overlapped: a mouse, two fingers, held keys, buttons, resizing and the parade,
  on Nos. 1, 2, 7 and 9. There was no error and no stuck drag. After each run of 90, the guides, the
  score and every pixel of the board's canvases were the same as after a reload.
- All 999 designs. No two are the same, each paper has 30 cells or more, and none wins a ribbon alone.
- The painting, by eye: ties, crossing cords, repeats past the edge, the dancer and the saved picture.
- The drums, by counting their notes. They stop when hushed or left, and never play twice over.
- Blocked storage, coming Back to a page that another tab has changed, a handle that's let go outside
  the panel, and drags on phones from 280 pixels wide and with large text. All of those held.

### Bug 3: a double press that opens the panel also draws on it

**Input.** On a touch screen of 390 by 664, lay the first try and go to All panels. Scroll to the foot,
and double-tap "Carry on with No. 1", with 0.12 seconds between the taps.

**Right answer.** No. 1 opens as it was left, with four guides and 7,290. The player pressed a button,
and hadn't yet seen the panel. README.md's rule for double presses names only a picture, Remove and
Done. But the ticket in 21a2e3f says that "a slip of the hand shouldn't cost a player's work".

**What it did.** It opens with a fifth guide, a Red dot at (50, 45), scores 7,231, and saves that with no
message. Undo takes it back, but only until a reload or leaving the panel. After that it takes Remove.

On that phone, scrolled to the foot, these do it too:

- Keep working, in the parade. A perfect No. 1 drops from 10,000 to 9,533, and is still so after a reload.
- No. 1's picture in the gallery, which gives 6,989.
- Next panel, in the parade. No. 2 has never been played, and opens with a Gold dot.

With a mouse at 1366 by 768, open the help over the first try, scroll down, and double-click "Back to the
panel". That lays a Red dot at (47.5, 98), for 6,992, and wipes Redo. If a line was waiting, pinned at
(50, 50) and (50, 30), it's laid with a third corner at (47.5, 98), for 5,424. Undo then takes away the
whole line, so it can't be had back as it was, though README.md says that it waits through the help.
A double click beside the help, on the dimmed panel, lays a dot too.

### Bug 4: a curve that's drawn just after a change loses part of its shape

**Input.** With a mouse at 1366 by 768, open the free panel with seven long scribbles, each of 120
corners and about 480 cells, with Eight turns. Lay an eighth guide, and let it grow. Click Undo, and 0.3
seconds later draw a ring of radius 35 about the middle, clockwise from (50, 15), taking one second.

**Right answer.** The ring, however late it shows. After a pause of five seconds the same moves give 33
corners, and stay within 0.3 cells of it. README.md says that a stroke is only tidied. Its limits say that
a change keeps a tab busy, but not that drawing is lost meanwhile.

**What it did.** In three tries it laid and saved five or six corners, 22 to 35 cells off the ring, with
no message. One ran from (50, 15) straight down to (50, 85), so the ring's whole right half was gone.
The browser had passed on all 120 positions each time.

It's milder with less on the panel. With three scribbles the ring is 5 or 6 cells off. On a bare free
panel, draw a ring of radius 15, and then this one 0.3 seconds later. It's 1 to 2 cells off at 1920 by
1080, and 2 to 3 at 1440 by 800 with double pixels. On a phone with its processor slowed four times, it
was 10 off. These figures depend on the machine, and a GPU may lessen them.

### For the owner to decide

6. **Should a double tap that slips move the guide that it picked?** At 390 by 664, scroll the first try
   to the foot, and double-tap Gold's picture, letting the second tap slide 8 pixels. The panel has come
   under the finger, so Gold moves two cells, and 7,313 is saved. README.md says that the rest of a double
   press does nothing, but also that a press which goes 6 pixels is no tap.
7. **Should Backspace remove the picked guide?** The help says Delete. The key that a Mac labels "delete"
   sends Backspace, which does nothing, even when the browser says that it's on a Mac.
8. **Should the papers keep their colors in high contrast?** With forced colors, as Windows has, every
   paper but the chosen one is an empty box with no name. They still work when pressed.
