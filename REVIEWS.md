# Reviews

## 2027-01-08, at c10c79d

I drove the released page in headless Chromium, by mouse, keys and emulated touch, in windows from 360 to 1400 px wide.

- About 2500 random steps in a wide window: posing, drawing, moving to a new parent, dressing, taking parts in, and Undo. After each, the stage's pixels, the credits and the number of hidden parts matched a separate model. Two flips restored the project, and held moves shifted no pixel.
- Files that were empty, cut short, doubled, in other encodings or with a byte order mark, and one file opened twice. Full storage, two tabs, a frozen tab, and replacing the project and getting it back.
- 100 parts of 32 × 32 in 144 variants. All variants opened in 6 s.

I found two bugs, both in windows under 1100 px wide, such as a phone, a tablet or half a screen.

### 1. A short drag throws the part to the bottom of the stage

- **Input:** open the sample in a 1024 × 768 window, and scroll to the top. Torso is selected. Press on the crown of Leather hat, drag it 2 of the stage's pixels straight to the right (20 px on the screen), and let go.
- **Right answer:** the hat moves 2 right and 0 down, as the pointer did. It does so at 1100 px wide, or if the hat was selected already.
- **What it did:** at the press, the page scrolled 614 px, and the stage left the window. The hat moved 2 right and **40 down**, to below the feet, and that was saved with no message. Undo puts it back, if you notice before a reload.
- It's the same at 960 and 1099 px wide, and by touch at 360 × 740 and 390 × 844. At 820 × 1180, the hat went 34 down.

### 2. Picking a part scrolls the stage and its tools out of sight

- **Input:** open the sample at 390 × 844, scroll to the top, and tap Leather hat on the stage.
- **Right answer:** the hat is selected, and the stage stays where it is, so that you can flip or turn what you picked.
- **What it did:** the page jumped 739 px down. None of the stage or its buttons was left in the window. A click at 1024 × 768 does the same.
- The page also opens scrolled down, past the top bar and most of the stage: by 404 px on a first visit at 390 × 844, and by 340 px at 1024 × 768.

### For the owner to decide

- **Enter indents a typed grid.** A space is an empty cell, but a new line repeats the last line's leading spaces. Typing ` 1`, `222` and ` 3`, with Enter between them, gives `.1..`, `.222` and `..3.`, and not `.1.`, `222` and `.3.`. The extra spaces do show in the field.
- **A flip in place counts covered pixels,** where the ticket says those "that I see". That's README.md's open question. In the sample, Hair shows in 4 rows but is flipped within 9, which brings the hidden Flower out over the face.
- **A save in another tab ends Undo,** as README.md says. I deleted Torso's branch, all 24 parts, and then renamed the project in a second tab. The parts were gone for good, though the first tab had just said "You can undo that."
- **A form that's left open can take back a credit.** Open Torso's "Name and artist", give Torso to Bia in a second tab, and then change just the name in the first. The artist is Iara Nunes again, as that form still showed, with no warning.
- **A flip of a part that has been deleted unheard panics,** as the last change's closing note suspected. Pressing V shows "Something went wrong." I saw it only by changing the storage behind the page's back. A tab that was really frozen caught up first, so I don't count it as a bug.

## 2027-01-08, a second look, at bc65d16

I drove the released page in headless Chromium, by mouse, keys and emulated touch, and looked where the first review didn't.

- Undo's keys in each kind of field and control, pasted grids, dead keys, Caps Lock, the color picker, and a double click on Delete.
- Strokes and point drags in narrow windows, moving the tree's rows by mouse and by keys, odd and long names, and the names of downloads.
- Searching, sorting and paging All variants, and an unreadable save that's too large to set aside.
- About 7500 random clicks, double clicks, keys and interrupted drags, in a wide window and a narrow one. None caused a panic or an unreadable save. I didn't compare these with a model.
- 200 parts in 480 variants. A nudge took 0.2 s, and All variants opened in 2 s.

I found two more bugs. Both save a wrong drawing with no message. The Undo button puts it right, if you notice before a reload.

### 1. Ctrl+Z in the grid of characters joins two drawings into one

- **Input:** open the sample at 1400 × 900, with Torso selected. Click in the grid of characters, select all, and paste the three lines `111`, `222` and `333`. Click the middle cell of the drawing above, which makes the rows `111`, `252` and `333`. Click in the characters again, and press Ctrl+Z.
- **Right answer:** a drawing that Torso has had, or no change, since the help lists that key as Undo. Without the click on the drawing, it does give back the sample's Torso.
- **What it did:** it kept the new drawing, and put the old one's text on the end of its last line. Torso became this 16 × 11 grid, which nobody drew, and still was after a reload:

      111.............
      252.............
      333..334222433..
      ..345444433.....
      ..345444433.....
      ..344444333.....
      ..344443332.....
      ..344433332.....
      ..333333322.....
      ..223333222.....
      ................

- **After "Discard this text":** paste `11x` and `222` over the sample's Torso, click that button, and press Ctrl+Z. The 13 × 9 Torso becomes two torsos, in a 26 × 17 grid. Pasting the first grid, clicking the Undo button, and then pressing Ctrl+Z in the field does the same.
- **From outside the field:** paste the first grid, press Ctrl+Z, draw a pixel, and press Ctrl+Z, which leaves the sample as it began. Now press Ctrl+Y, which is Redo in many programs. The focus jumps to the field, and the pasted grid is joined to the end of Torso, in a 16 × 11 grid.

### 2. In a narrow window, the drawing jumps under the pointer and bends a straight stroke

This isn't the first review's scrolling. It happens in the Draw and Attach panels, on a part that's already selected.

- **Input:** open the sample at 960 × 1000, select Flower, and paste 16 lines of 16 dots as its grid. From the top of the page, scroll down just until the inks show. Drag straight across the drawing's 11th row, from its first cell to its last.
- **Right answer:** 16 pixels in the 11th row, as at 1100 and 1400 px wide.
- **What it did:** at the press, Cecília Sato joined the credits, and the drawing moved 21 px down the screen. One pixel was saved in the 11th row, and the other **15 in the 10th**.
- It's the same at 1099 px wide, and by touch at 390 × 844, 768 × 1024, 820 × 1180 and 1024 × 768.
- **A dragged point misses too.** In the untouched sample at 960 × 1000, open Hair's Attach panel, and scroll just until its picture shows. Drag the point "temple" straight down, from row 2 to where row 7 is at the press. It's saved at row 6. At 1400 px wide, it's saved at row 7.

### For the owner to decide

- **An apostrophe can credit one artist twice.** Give Head to `Bia D'Ávila`, and Hair to `Bia D’Ávila`, with the curled one that many phones type. The credits list both. README.md joins only names that differ in case, spacing or invisible characters.
- **A ramp can look out of order.** "Add a ramp from this color" with `#0000ff` makes that shade 2, and the visibly darker `#1017af` shade 3. That's in order by luma, which is what's proved, but not by eye.
- **Holding an arrow key uses up Undo.** Each repeat is one of its 200 steps. I deleted Leather hat, and then slid Head to and fro for 200 repeats, which is about 7 s at a usual rate. Undo could no longer bring the hat back.
