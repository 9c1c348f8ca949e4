# Shared Sprite Part Tree

This page is a workbench for a pixel art collective. Members draw heads, hats, arms and tools as small grids of characters, and hang them from each other at named points. Parts inherit position, mirroring and color ramps, so one artist's change carries through every pose and costume.

It runs in the browser, with no server. It's written in Stet, whose pages are experimental, and has been tried only in Chromium. To start it, run this command, which needs Node 22.15 or later, and open http://127.0.0.1:8080.

    stet run --watch

## Add a part and download the sheet

A first visit opens a sample, a street performer in four poses and four costumes, by made-up artists. This example gives the performer a rattle. It starts from the untouched sample, in Rest and Cangaço, with Torso selected.

**1. Add the part.** Click **New part**, enter `Rattle` as the name and `Bia Lima` as the artist, and click **Add**. A small ball appears at Torso's neck.

**2. Paste its grid.** In **Draw**, select all the characters under the drawing, and paste these six lines over them. `1` is the darkest shade, `5` is the lightest, and a dot is empty. The width becomes 5, and the height 6.

```
.454.
45443
44332
.332.
...21
....1
```

**3. Hang it.** Open **Attach**, and untick **Hold its position when this changes**, so that the part will jump to its new point. Under **Hangs from**, choose `Left arm › grip`. The rattle goes to the hand, and the page says "Rattle now hangs from Left arm › grip. It takes a different ramp in Cangaço, Frevo, Capoeira and Carnaval."

**4. Give it a ramp.** A ramp is a run of five shades, from dark to light. Open **Dress**, where each costume says "Canela, from Left arm". Under **Ramp for this branch**, choose `Ouro`. The rattle turns gold in all four costumes.

**5. Read Checks and the credits.** **Checks** says "Flower is completely hidden." and "Belt and Bandolier merge along 4 px of their 4 px border." The sample comes with those two faults, which the stage marks in pink, so the rattle has added none. **Credits** now ends with "Bia Lima", "Rattle" and "19 px". João Pena has gone from 122 px to 119 px, since the rattle covers some of the hand.

**6. Download the sheet.** Open **All variants**, which says "4 poses across and 4 costumes down. Each cell is 35 × 44 px." Click **Download** and then **PNG at 4×** to get `Brincante 4x.png`, which is 560 × 704 px. **Credits as text**, in the same menu, gives `Brincante credits.txt`. Under the title, its first line is this:

    Cangaço, Rest: Zé Raimundo, Iara Nunes, João Pena, Tainá Moura, Dandara Luz, Bia Lima

Your work is saved in this browser as you go, but a browser that's killed can lose its latest saves. **A downloaded project is your backup,** so choose **Download the project** in the project menu, which here is labeled Brincante.

## What's proved, and what's only tested

A *variant* is one pose in one costume. A *branch* is a part with all that hangs from it. A part is *worn* unless the costume leaves off it or a part above it.

### The brief's four rules

1. **Every part lands on whole pixels.** It's proved that each digit of a grid becomes one whole pixel, where the offsets, flips and turns of the part and its parents put it, and that no two cells of a part land together. Turning typed text and strokes into a grid is only tested.
2. **Flipping twice restores the identical picture.** It's proved that a flip mirrors the part's whole branch about its pivot and moves nothing else, and that two flips give back the identical tree, and so the same pictures. So do two flips in place, if both are made in the same costume.
3. **Moving a part to a new parent with its position held shifts none of its pixels.** It's proved that no pixel of any part shifts, in any pose. The part is behind its new parent in the same poses as before, and no two other siblings change places. Within the limits below, a move is refused just when the new parent is in the part's own branch, and nothing changes then.
4. **Credits name exactly the artists whose pixels are visible.** It's proved that a variant's credits name each artist who has a part that shows, and nobody else, with no spelling listed twice. The text to download has a line of those names for every variant. The order of the names, their pixel counts and part names, and that the text can't be misread are only tested.

### What else is proved

- **Pictures.** Each place shows the frontmost worn part that has a pixel there, in the ramp that this part inherits, and is empty where there's none. A ramp's shades run from dark to light, by luma.
- **The sheet.** The sheet's image, and one variant's, have the picture's color wherever it has a pixel, and are transparent elsewhere. Nothing is cut off, and no cell spills into another. An image is refused just when it would be over 4096 px on a side, with its margins. That the margin is one pixel is only tested.
- **Checks.** A part is reported as hidden just when it's worn and has pixels, and none of them shows. Two parts are reported as merging just when visible pixels of theirs share a side and look alike. Which colors look alike is only tested, as are a merging border's length, its marks and its place in the list.
- **The tree.** It has no loop, and no missing parent or point. Deleting a part removes just its branch, and leaves the rest dressed as it was.
- **Poses and costumes.** Moving, snapping or sending a part behind in one pose leaves the other poses as they were, and so does adding or deleting a pose. Dressing, adding or deleting a costume leaves the other costumes as they were. A new pose or costume is a copy. A variant looks the same for as long as its pose, its costume, the parts and the ramps stay as they are. That no two have the same name is only tested.
- **Flipping in place.** In each chosen pose, the box is the smallest around the branch's worn pixels, covered or not. Every pixel of the branch, worn or not, is mirrored, and the box is the same afterward. Only that part's flips and offset change, so nothing outside the branch moves, and the other poses stay as they were. A pose is skipped just when the branch has no worn pixel, or would be completely hidden both before and after.
- **The message after a move.** Its three lists each have just the right costumes, in the project's order. That they compare the project just before and just after the move is only tested.
- **Respelling an artist.** All of that artist's parts take the new spelling, no others do, and the count of them is right. Nothing else in the tree changes but the name of the part that you're editing. If each artist had one spelling, each still has. It's only tested that the pictures and the other credits come out the same, and that each artist keeps to one spelling when you open a project, add a part or take parts in.
- **Your work, when you take parts from a file.** Every part stays, with its name, parent, order, poses and the names of its points, and is worn as it was, in the same ramp. Every ramp, pose and costume stays. Outside the updated branch, your pixels keep their places and colors, though new or redrawn parts may cover them. An unticked part can only gain points, but it still moves if what it hangs from does. It's only tested which parts pair, that only those are redrawn, what they take from the file, and which points an unticked part gains. The proof about colors assumes that nothing of yours names a missing ramp, which is only tested too.
- **A branch that's added from a file.** Adding copies just the chosen branch, and any part that an update adds comes with its whole branch. Each copy has its original's name, grid, pivot, points and artist. In each of your poses, the branch is arranged and stacked as in the file's pose of that name, or else in the file's first. Its colors, the costumes that wear it, where its top part hangs, and which branches an update adds are only tested.

### What's only tested

The proofs start from a project's tree and grids, and end at the bytes of an image and the text of the credits. They say nothing of a command that stops with an error, as one would if a number overflowed. So these are only tested, for every rule:

- Each button, key, drag and drop acts on the right part, pose and costume, in the right direction and by the right distance.
- The stage, the small pictures, the messages and the PNG that the browser makes show what they should.
- The right spellings count as one name.

Every rule below that isn't named above is only tested as well, including all of Undo, saving, forms and other tabs. No test can hold a color picker open, so keeping its shade on a click outside was only tried by hand.

## The other rules

### Drawing

- You draw the selected part with the pointer, or type or paste its grid. A space is an empty cell, as a dot is. An empty line is a row of empty cells, even at the top, but those at the end are dropped.
- Text that has a mistake in it waits with its part, as you typed it, while pictures, credits and files use the last good drawing. It goes when you mend it or discard it, when the part is redrawn some other way or deleted, or when another project is opened or started, whether here, in another tab or by Undo. It never passes to another part. It doesn't outlast a reload, so the page asks before you leave.

### Hanging and stacking

- You give a part a new parent in Attach, or by dragging its row in the tree. It keeps its position unless you say otherwise, and inherits the rest. So it may change color, cover other parts, or be left off with that parent.
- After a move to a new parent or to none, held or not, the page names the costumes in which that part is now left off, is now worn, or is still worn and takes a different ramp. A name with a comma or an "and" in it goes in quotes. The message stays until you dismiss it or the project next changes. A move that changes no costume gets a passing note if it's held, and none if it isn't.
- A branch is painted as a whole, behind its parent or in front. Of two siblings on the same side, or two parts that stand by themselves, the one lower in the tree is in front.

### Posing

- On the stage you can drag a part, flip it about its pivot (H or V), turn it by quarters, or send it behind its parent, in one pose or in all.
- A **flip in place** (Shift+H or Shift+V) mirrors a branch within the box around its pixels, so it takes up the same columns and rows as before. It shows in every costume. Left, right, top and bottom are the stage's, however the part is flipped or turned.
- A grid's empty margins don't count toward the box, and neither do parts that the current costume leaves off. Covered pixels do, or two flips wouldn't restore the picture.
- A branch that's left off, is empty, or is completely hidden and would stay so has no box. Then nothing changes, Undo gets no step, and the page says why. With **In every pose** on, each pose is flipped within its own box, and if only some have none, the page names those.

### Ramps, costumes and Checks

- A costume can swap ramps, and leave branches off. The nearest ramp up the tree wins, a costume's choice for a part beats that part's own, and a part with none takes the project's first.
- Two colors look alike if they're less than 0.04 apart in Oklab. Since Oklab stretches the darkest colors, they also do if their red, green and blue each differ by 8 or less, out of 255.

### Names and credits

- Names that differ only in case, spacing or invisible characters are one name, whether they're typed or come in a file. That goes for artists, parts, points, poses, costumes and ramps. So two members who have one name should sign differently, as with "Ana S." and "Ana L.".
- A name takes one line, and loses any control characters. In a file, one with nothing to see becomes Unnamed.
- No two poses, costumes, ramps or points of a part have the same name, and no point is called pivot. A name that's taken gets a number, even in a file.
- Saving another spelling of a part's own artist respells them on all their parts, and the page says how many others changed. A new part, or one that's given to a different artist, takes the spelling that the project has for them. In a file, the first spelling is kept.
- In the credits' text, the title takes one line. A name with a comma, a colon, a quote or a control character is written as a JSON string, and so is the name Nobody. So `"Silva, Ana", Bia` is two artists.

### Typing and Undo

- What you type for a point or a ramp is kept when you press Enter, leave the field or leave the page. A shade in an open color picker counts as typing. A blank name, or a number that no grid could reach, is put back and adds no step.
- A click or a drag that leaves the field still does its whole job. They're two steps for Undo, with the typing undone last, and Escape calls off the drag alone.
- If a typed number moves the picture, a press takes the part or the point that was showing under the pointer. A click without a drag moves no part, but a click where the chosen point was showing puts it back there.
- Undo keeps 200 steps, until the page is reloaded or another tab saves. All that you type in one visit to a grid's characters is one step. So is a flip in place, a saved form with any respelling that it makes, and taking parts from a file.
- Ctrl+Z is Undo, and Ctrl+Shift+Z or Ctrl+Y is Redo. In a grid's characters, or a point's or a ramp's field, they take back and restore what you've typed since entering it, a key or a paste at a time, and go no further. If you've typed nothing there, or the page has rewritten the field since, they do what the buttons do.

### Saving, files and other tabs

- The browser keeps one project, so opening a member's file replaces yours. If it has no room to save, the page says so, and asks before you leave.
- A file's choice of a part or a ramp that it doesn't have is forgotten.
- If the page can't read what the browser saved, it shows the sample, with a warning that offers to download that save, exactly as it is. The project menu offers it too, for as long as the browser holds it, even after edits and reloads. If there are several, it lists them oldest first.
- A tab can miss another's save, so a control that changes the project catches up first, and works on the newest one. If the part, point, ramp, pose or costume that it acts on has been deleted or replaced meanwhile, it changes nothing, and the page shows what's there now. Renaming any of those but a part counts as replacing it, and so does redrawing a grid that you then type in. Only the menus of poses and costumes give a message.
- Saving a form changes only the fields that differ from what it opened with, so what another tab did to the rest is kept.
- The workbench stays on its pose and its costume for as long as they're there, whatever Undo or another tab does to the others.

### Taking parts from a file

**Take parts from a file…**, in the project menu, reads a downloaded project without replacing yours. You choose one part, with its branch, and either add it or update one of your parts from it. Whatever you already have keeps your spelling, so a point that's only spelled differently isn't a redrawing.

**Adding** puts the branch at any point or pivot of yours, or by itself, last among its new siblings.

- Each part also brings its own ramp and its order. The top part's offset counts from its new point. If that part stands by itself in the file, but was behind its last parent, it's behind its new one.
- In each of your costumes, a part has its own choices from the file's costume of that name, or else none. The file's other poses and costumes don't come.
- A ramp that it uses, as its own or by those choices, becomes your ramp of that name, with your shades. Those that you lack are added after yours, in the order that the file's tree first uses them. No other ramp comes.

**Updating** pairs the two chosen parts, and then their children by name, with namesakes in tree order. Until you pick the part to update, it's your part of the same name: the selected one if that has it, or else the first.

- A paired part takes the file's drawing, pivot, artist and points, and keeps all else. Points pair by name, and one that only you have stays at the same distance from the pivot.
- The file's unpaired children are added, at the point of the same name.
- A part that you untick isn't redrawn, though its children are still updated. It only gains a point that it lacks and an added child needs, at the file's distance from the pivot.
- Repeating an update, with the same choices, changes nothing.

Before you confirm, the page shows your current variant as it would be, or says that nothing would change. It names the parts to be redrawn and added, any that no costume would wear, the ramps to be added, those whose shades differ from yours, and the poses and costumes that don't come. Confirming selects the top part. A file that can't be opened, or a result beyond the limits below, is refused whole, with the reason.

If another tab edits meanwhile, the preview follows it, and your choices stay with their parts for as long as those are there. A change that this tab hadn't heard of is shown first, and you confirm again.

### Narrow windows

In a window under 1100 px wide, the page scrolls. The workbench opens at its top, and a press on a picture never scrolls it. The tree's keys do, to keep their row in view. Checks and the credits come last there, so that no picture moves as they change.

### Limits

These limits aren't proved, but are checked on each change and on each file that's opened. A grid is at most 32 × 32, counting its empty rows. Colors are opaque, so only the frontmost pixel is visible. Each part has one artist, whose name isn't blank, and at most 500 parts above it. A point's column and row are from -31 to 31, and no offset or id is over a million.

You may also run into these:

- A straight and a curled apostrophe make two artists, as in `Bia D'Ávila` and `Bia D’Ávila`.
- Each repeat of a held arrow key is one of Undo's 200 steps.
- Shades are ordered by luma, which for a strong blue isn't the order that the eye sees.
- In a narrow window, a selection that's made other than on a picture, such as by a link in Checks, scrolls the page to the tree's row.
- Ctrl+Z in a grid doesn't take back several lines that an input method inserts at once. The Undo button does.
- A project can have any number of parts, poses and costumes, but a large one is slow. With 200 parts and 81 variants, All variants took two seconds to open. With 2000 parts, a flip in place in all four poses took just over a second, a preview of taking as many parts took up to three, and confirming took five.

## The code

    stet prove      # proves the claims
    stet test       # runs the tests, which also need Chromium
    stet release    # writes the site to site/dist

Everything is in site/src.

- **The rules** are the files at the top, apart from app.stet, with rig/, picture/, sheet/, intake/, in_place/ and proofs/. They have no vars or views. Start with geometry.stet, rig.stet and picture.stet. picture/seen.stet says what it means for a part to show, and subject.stet says how the page tells that something is still the one that was meant.
- **state/** has what the page remembers, and the edits that its controls make. Every change goes through document.stet, and names what it acts on. That file orders the work of stored.stet, draft.stet and unsaved_typing.stet. stored.stet keeps history.stet and id_uses.stet up to date as it saves.
- **views/** has what the page draws, and **sample/** has the first project.
- **The tests** are beside what they test. Page tests share page_helpers.tests and window_helpers.tests. Random edits are compared with the slow models in model.tests and intake/model.tests, which must stay apart from the code that they check, as the spec functions must. readme.tests follows the example above.

The browser's storage has the project under `project`, and any unreadable saves under `project.unread`, `project.unread.2` and so on. `project.id_uses` counts how often each part's id has come into use, and isn't in a downloaded project.

The page uses Stet's look, icons, tree_view, panes, data_table, zoomable, code_view, undo and uploads' file button, and its dialogs, toasts, tabs, menus, tooltips, shortcuts and combobox. code_view's field is there for its line numbers, and is kept from indenting. The page leaves out these:

- The stage doesn't use **zoomable**, since a drag there has to move a part and not the view.
- Nothing uses **diff_view**, since it compares text, and a redrawing is judged by its two pictures.
- Nothing uses **sortable**, since the tree has its own moving rows, and a ramp's order comes from its shades.
