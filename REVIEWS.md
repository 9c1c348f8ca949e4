# Reviews

## 2027-01-08, at c10c79d

I drove the released page in headless Chromium, by mouse, keys and emulated touch, in windows from 360 to 1400 px wide.

- About 2500 random steps in a wide window: posing, drawing, moving to a new parent, dressing, taking parts in, and Undo. After each, the stage's pixels, the credits and the number of hidden parts matched a separate model. Two flips restored the project, and held moves shifted no pixel.
- Files that were empty, cut short, doubled, in other encodings or with a byte order mark, and one file opened twice. Full storage, two tabs, a frozen tab, and replacing the project and getting it back.
- 100 parts of 32 × 32 in 144 variants. All variants opened in 6 s.

I found two bugs, both in windows under 1100 px wide, such as a phone, a tablet or half a screen.

### 1. A short drag throws the part to the bottom of the stage

- **Input:** open the sample in a 1024 × 768 window, and scroll to the top. Torso is selected. Press on the crown of Leather hat, drag it 2 of the stage's pixels straight to the right (20 px on the screen), and let go.
- **Right answer:** the hat moves 2 right and 0 down, as the pointer did. It does so at 1100 px wide, or if the hat was selected already.
- **What it did:** at the press, the page scrolled 614 px, and the stage left the window. The hat moved 2 right and **40 down**, to below the feet, and that was saved with no message. Undo puts it back, if you notice before a reload.
- It's the same at 960 and 1099 px wide, and by touch at 360 × 740 and 390 × 844. At 820 × 1180, the hat went 34 down.

### 2. Picking a part scrolls the stage and its tools out of sight

- **Input:** open the sample at 390 × 844, scroll to the top, and tap Leather hat on the stage.
- **Right answer:** the hat is selected, and the stage stays where it is, so that you can flip or turn what you picked.
- **What it did:** the page jumped 739 px down. None of the stage or its buttons was left in the window. A click at 1024 × 768 does the same.
- The page also opens scrolled down, past the top bar and most of the stage: by 404 px on a first visit at 390 × 844, and by 340 px at 1024 × 768.

### For the owner to decide

- **Enter indents a typed grid.** A space is an empty cell, but a new line repeats the last line's leading spaces. Typing ` 1`, `222` and ` 3`, with Enter between them, gives `.1..`, `.222` and `..3.`, and not `.1.`, `222` and `.3.`. The extra spaces do show in the field.
- **A flip in place counts covered pixels,** where the ticket says those "that I see". That's README.md's open question. In the sample, Hair shows in 4 rows but is flipped within 9, which brings the hidden Flower out over the face.
- **A save in another tab ends Undo,** as README.md says. I deleted Torso's branch, all 24 parts, and then renamed the project in a second tab. The parts were gone for good, though the first tab had just said "You can undo that."
- **A form that's left open can take back a credit.** Open Torso's "Name and artist", give Torso to Bia in a second tab, and then change just the name in the first. The artist is Iara Nunes again, as that form still showed, with no warning.
- **A flip of a part that has been deleted unheard panics,** as the last change's closing note suspected. Pressing V shows "Something went wrong." I saw it only by changing the storage behind the page's back. A tab that was really frozen caught up first, so I don't count it as a bug.
