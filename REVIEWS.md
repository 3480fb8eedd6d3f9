# Reviews

## 2027-01-09, of b4f6497

One bug, and five things for the owner to decide. Rows, columns and the plank are as in TICKET.md.

### The bug: the nose and the ballast can go to a piece that isn't the largest

**Input.** On the Sparrow, choose Wing, Erase and a width of 10 mm. Erase column 9 right through the
wing, as if to part the outer panels for dihedral. That leaves a middle piece of 412 cells, with the
body, the tail and every item, and two outer panels of 265 cells each.

**Right answer.** The middle piece is the model. README.md says that the main piece is the largest,
and the page's own caution says that "the nose is that of the largest piece" and that nothing is
suggested on the rest. So the glider still balances at 237 mm, and ballast goes on the middle piece.
That's what happens if column 11 is erased instead (456 cells, and 243 each). The panels aren't being
counted as a pair, since they'd win there too.

**What it did.** It takes the outer panels for the model, and measures from their front edge, which
is 150 mm behind the nose.
- It "Balances at 87 mm", and the receiver, which is on the body, is "5 mm ahead of the nose".
- It suggests 5.8 g on each outer panel, "5 mm from the nose, 100 mm out", and no battery position.
  Taking that gives a green Balanced. The full-size sheets have no warning, and say "Balance here,
  66 mm from the nose". From the real nose, that's 216 mm.
- A true weigh-in, 33.6 g at 237 mm, is taken as 159 mm behind the neutral point, where it's 9 mm.
  The advice is then 46.9 g on each side.

Columns 8 and 10 go wrong in the same way.

### For the owner to decide

Each of these follows README.md, and could still hurt someone.

1. **Should an item on loose paint count as off the model?** Give the plank a body in rows 6-39 only,
   and a 3.6 g battery in row 0. Every sheet says "Check before flying: an item is off the model".
   Paint one cell of body under the battery, still 50 mm clear of the nose. Now it's green, "should
   glide steadily", and no full-size sheet has a warning. Only the caution about loose cells shows.
2. **Should loose paint that moves the aim be a serious caution?** On the plank, a stray dab of wing
   in rows 57-59 of columns 29-31 moves the neutral point from 139 to 150 mm. Take the ballast: it's
   green, and the full-size sheets aim at 135 to 142 mm with no warning. A builder who leaves the dabs
   off and trims to that band has a glider that's barely stable, or unstable.
3. **Should there be a limit on how much heavier coins can be than grams?** The 7.6 g plank needs
   3.6 g. With a 50 g coin it's told "1 coin (50.0 g), 115 mm from the nose", and then weighs 57.6 g
   and "should glide steadily". Nothing says that a lighter coin would do far better.
4. **Should going back to a glider be able to lose it?** With ten put aside, go back to the oldest,
   press Undo and reload. The oldest is gone, and the present glider is both open and in the list.
5. **Should New go ahead if the glider can't be put aside?** With the browser's storage full, New and
   Empty mat say both "Undo brings back the glider that you had" and "Your changes couldn't be
   saved". The empty mat is saved over the glider all the same, so after a reload it's gone.

### What was tried, and held

All of it was in Chromium, on the built page.
- 200 random gliders, two thirds with a coin, against weights and balance points worked out
  separately, and 50 of them against a separate lattice. All 99 weigh-ins showed what was entered. All
  189 ballast suggestions and 30 battery moves gave Balanced, and the ballast was on paint, and in
  whole coins where there was a coin.
- Numbers at and past the limits, in other scripts and up to 30 digits long. Odd names. Files that
  were empty, cut short or deeply nested, or had a bad coin or weigh-in.
- An entry left unfinished before a drag, a button or a reload. Double clicks, painting while zoomed
  or by keyboard, the range's thumbs meeting, two tabs, and an unreadable list of gliders.
- Printing to A4 and Letter, also during a stroke and with a dialog open. A phone 360 px wide.
- A solid and a checkered mat, at the heaviest, with 40 batteries of 1000 g. Each opened in under a
  second.

Not tried: other browsers, a real touch screen, paper, or how well the lattice describes real air.

## 2027-01-09, of 8773a9b

A second look at the same code, mainly at touch, the keyboard in a narrow window, the templates'
shapes and other ways to paint a glider. Three more bugs, and five more things for the owner to
decide. All of the first review still stands. "A phone" is Chromium's emulated touch screen, 360 by
740 px.

### Bug 1: after a weight is typed, dragging by finger balances the glider for the old weight

**Input.** On a phone, with the Sparrow, tap the battery's grams and type 2 in place of 8.0. Without
pressing Enter, drag the battery by finger to row 12, where the mat says "Battery here".

**Right answer.** Unstable: 27.9 g at 215 mm, which is 12 mm behind the neutral point. The list says
2 g, and SPEC.md says that an unstable layout is always flagged. The same steps with a mouse give that
answer.

**What it did.** The list says 2, and the mat just above it has a green Balanced. It's 33.9 g at
192 mm, and "should glide steadily". Waiting and dragging again change nothing. It turned Unstable on
opening Templates, and a reload takes the 2 g too.

The coin goes the same way. Type "4,1" and drag the fin to row 45, and the advice is "8.1 g of
ballast", which TICKET.md rules out for a glider with a coin.

### Bug 2: after an interrupted slide, the page shows one range and judges by another

**Input.** On a phone, with the Sparrow, slide the least margin from 8% to 12%. Have the touch end in
a `touchcancel`, as it does when the system takes over a gesture. Then take the suggested ballast.

**Right answer.** Either the slide is given up, as an interrupted stroke is, and the page says 8% to
15% again. Or it's kept, and the ballast is 8.9 g, as it is when the finger lifts. SPEC.md says that
ballast brings the balance into the chosen range.

**What it did.** It says "Your range: 12% to 15% margin", and suggests the 8.4 g that's for 8% to 15%.
Then it "balances inside your range", with a margin of 11.5%. The wrong range stays through adding an
item and undoing that. A reload shows 8% to 15%.

### Bug 3: in a narrow window, the keyboard's focus goes behind the mat

**Input.** Open the Sparrow in a window of 683 by 768 px, which is half a small laptop's screen. Tab
from the **?** button to the last Remove button, and then go back by Shift+Tab.

**Right answer.** The control that has the focus is in sight. TICKET.md says that the page must work
on a phone and by keyboard.

**What it did.** Going forward, 19 of the 43 stops below the mat are wholly hidden behind it. Going
back, 40 of 42 are. Both ways, they include the coin's field, the range's thumbs, the weigh-in's
fields, and the battery's grams and Remove button. So they have to be used blind. On a phone, none is
hidden going forward, and 29 of 42 are going back, with the coin's among them.

### For the owner to decide

These follow on from the first review's five. None goes against README.md.

6. **Should a wing that's painted up to the body's sides count as having a slot?** It does now, and
   that moves the neutral point back. Paint a wing in rows 9-19 of columns 1-37, a tail in rows 32-36
   out to column 12, and a body in rows 0-36 of column 0, in the plank's sheets. Take the ballast: it's
   green with no caution, has a margin of 11.8%, and aims at 125 to 133 mm. Paint the wing under the
   body too, and the margin is 2.9%, and the neutral point is at 132 mm, inside that aim. Nothing tells
   the painter to do so. On the plank and the Sparrow the shift is 18 and 27 mm, but there the page
   warns that the body may lift. It warned for 51 of 120 such gliders, and 2 of the rest had an aim
   that reached behind the whole wing's neutral point.
7. **Should old copies of one glider push another off the list under New?** Put the plank aside for
   the Swift, add a servo, and put that aside for the Teal. Add a servo there too. Then go back and
   forth between those two, changing the coin each time. At the ninth switch the plank is gone from
   the list with no notice, though there were only ever three gliders. The list is then five of "Back
   to Swift, 47.6 g" and five of "Back to Teal, 14.0 g", which can't be told apart.
8. **Should a pinch on the mat paint?** Unless Pan is on, it doesn't zoom, and the first finger makes
   a stroke. One pinch in row 40 of the Sparrow added 1.3 g of wing, and moved the aim back 13 mm. It's
   an easy way to get the loose paint of question 2.
9. **Should both ends of "Aim for" be in the range?** They're rounded to the nearest millimeter, and a
   weigh-in takes only whole ones. The trimmed plank says "Aim for 124 to 131 mm". Weighed in at
   11.2 g and 131 mm, it's Tail-heavy, and every sheet says "not ready to fly".
10. **Should the sheet between a canard's wing and its balance mark be printed?** With 20 mm cells,
    paint a wing in rows 48-55 out to column 12, a tail in rows 0-5 out to column 10, and a body in
    rows 0-55. The wing's mark is on a sheet of row 1, and the wing is on rows 3 and 4. There's no
    row 2, so joining them "at their dashed lines" puts the mark 205 mm too far back. The distance
    that's printed beside it is right.

### What was tried, and held

All of it was in Chromium, on the built page.
- The wing, tail and body templates of 200 random gliders, swept, notched and at cell sizes from 5 to
  20 mm. Each outline was symmetric, never crossed itself, lay wholly on its sheets, and was within 6%
  of its cells' area. Every wing had its balance mark and the label.
- One outline at two or three cell sizes, whose neutral point moved by 2 mm at most.
- By touch: dragging, a pinch with Pan on, a double tap on Remove, a second finger on a button, and an
  entry left unfinished before tapping a button or outside a dialog. The New menu with ten long names.
- Shortcuts in a field, a select, the menu and a dialog, and after the focused button has gone.
  Releasing off the mat, and a right click or Undo during a drag.
- A tab that came back from history or from being frozen after another had made changes, and an entry
  under way while another tab removed an item. Storage that refuses all use. A file with a byte order
  mark and CRLF, opened twice. The print layout in dark mode.
- A scribble of 600 sweeps with the widest brush, and a drag among 40 batteries, at under 0.1 s for
  each move that was timed. Printing 66 sheets took about a second.

Not tried: other browsers, a real phone and its on-screen keyboard, a screen reader, or paper.
