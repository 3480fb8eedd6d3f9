# Reviews

## 2027-01-09, of b4f6497

One bug, and five things for the owner to decide. Rows, columns and the plank are as in TICKET.md.

### The bug: the nose and the ballast can go to a piece that isn't the largest

**Input.** On the Sparrow, choose Wing, Erase and a width of 10 mm. Erase column 9 right through the
wing, as if to part the outer panels for dihedral. That leaves a middle piece of 412 cells, with the
body, the tail and every item, and two outer panels of 265 cells each.

**Right answer.** The middle piece is the model. README.md says that the main piece is the largest,
and the page's own caution says that "the nose is that of the largest piece" and that nothing is
suggested on the rest. So the glider still balances at 237 mm, and ballast goes on the middle piece.
That's what happens if column 11 is erased instead (456 cells, and 243 each). The panels aren't being
counted as a pair, since they'd win there too.

**What it did.** It takes the outer panels for the model, and measures from their front edge, which
is 150 mm behind the nose.
- It "Balances at 87 mm", and the receiver, which is on the body, is "5 mm ahead of the nose".
- It suggests 5.8 g on each outer panel, "5 mm from the nose, 100 mm out", and no battery position.
  Taking that gives a green Balanced. The full-size sheets have no warning, and say "Balance here,
  66 mm from the nose". From the real nose, that's 216 mm.
- A true weigh-in, 33.6 g at 237 mm, is taken as 159 mm behind the neutral point, where it's 9 mm.
  The advice is then 46.9 g on each side.

Columns 8 and 10 go wrong in the same way.

### For the owner to decide

Each of these follows README.md, and could still hurt someone.

1. **Should an item on loose paint count as off the model?** Give the plank a body in rows 6-39 only,
   and a 3.6 g battery in row 0. Every sheet says "Check before flying: an item is off the model".
   Paint one cell of body under the battery, still 50 mm clear of the nose. Now it's green, "should
   glide steadily", and no full-size sheet has a warning. Only the caution about loose cells shows.
2. **Should loose paint that moves the aim be a serious caution?** On the plank, a stray dab of wing
   in rows 57-59 of columns 29-31 moves the neutral point from 139 to 150 mm. Take the ballast: it's
   green, and the full-size sheets aim at 135 to 142 mm with no warning. A builder who leaves the dabs
   off and trims to that band has a glider that's barely stable, or unstable.
3. **Should there be a limit on how much heavier coins can be than grams?** The 7.6 g plank needs
   3.6 g. With a 50 g coin it's told "1 coin (50.0 g), 115 mm from the nose", and then weighs 57.6 g
   and "should glide steadily". Nothing says that a lighter coin would do far better.
4. **Should going back to a glider be able to lose it?** With ten put aside, go back to the oldest,
   press Undo and reload. The oldest is gone, and the present glider is both open and in the list.
5. **Should New go ahead if the glider can't be put aside?** With the browser's storage full, New and
   Empty mat say both "Undo brings back the glider that you had" and "Your changes couldn't be
   saved". The empty mat is saved over the glider all the same, so after a reload it's gone.

### What was tried, and held

All of it was in Chromium, on the built page.
- 200 random gliders, two thirds with a coin, against weights and balance points worked out
  separately, and 50 of them against a separate lattice. All 99 weigh-ins showed what was entered. All
  189 ballast suggestions and 30 battery moves gave Balanced, and the ballast was on paint, and in
  whole coins where there was a coin.
- Numbers at and past the limits, in other scripts and up to 30 digits long. Odd names. Files that
  were empty, cut short or deeply nested, or had a bad coin or weigh-in.
- An entry left unfinished before a drag, a button or a reload. Double clicks, painting while zoomed
  or by keyboard, the range's thumbs meeting, two tabs, and an unreadable list of gliders.
- Printing to A4 and Letter, also during a stroke and with a dialog open. A phone 360 px wide.
- A solid and a checkered mat, at the heaviest, with 40 batteries of 1000 g. Each opened in under a
  second.

Not tried: other browsers, a real touch screen, paper, or how well the lattice describes real air.
