# Shared Sprite Part Tree

A workbench for a pixel art collective. Members draw heads, hats, arms and tools as small grids of characters, and nest them at named attachment points. Parts inherit position, mirroring and color ramps, so one artist's change carries through every pose and costume.

It runs in the browser, with no server. It's written in Stet, whose pages are experimental, and has been tried only in Chromium.

    stet run --watch    # serves it at http://127.0.0.1:8080
    stet prove          # proves the claims
    stet test           # runs the tests, which need Node 22.15 or later, and Chromium
    stet release        # writes the site to site/dist

## Using it

A first visit opens a sample, a street performer in four poses and four costumes. Its artists are made up.

- **Draw** the selected part with the pointer, or type or paste its grid. `1` is a ramp's darkest shade, `5` is its lightest, and `.` or a space is empty. An empty line is a row of empty cells, even at the top, and counts toward the 32. Empty lines at the end are dropped.
- **Attach** it to a point of another part, or drag its row in the tree. It keeps its place unless you say otherwise.
- **Dress** a branch in a ramp. A costume can swap ramps, and leave branches off.
- **Pose** on the stage: drag, flip or turn a part, flip it in place, or send it behind its parent, in one pose or in all.
- **Checks** names the parts that are completely hidden, and the neighbors whose colors merge. The stage marks them in pink.
- **All variants** has the sprite sheet and each variant's credits, to download as a PNG and as text.

What you type for a point or a ramp is kept when you press Enter, leave the field or leave the page. A click or a drag that leaves the field still does its whole job. They're two steps for Undo, with the typing undone last, and Escape calls off the drag alone. A blank name, or a number that no grid could reach, is put back and adds no step.

A grid's text that has a mistake in it waits with its part, as you typed it, while you look at anything else. Meanwhile pictures, credits and files use the last good drawing. The text goes when you mend it or discard it, when that part is redrawn some other way or deleted, or when another project is opened or started, whether here, in another tab or by Undo. It never passes to another part. It doesn't outlast a reload, so the page asks before you leave.

Undo keeps 200 steps, until the page is reloaded or another tab saves. All that you type in one visit to a grid's characters is one step.

Ctrl+Z is Undo, and Ctrl+Shift+Z or Ctrl+Y is Redo. In a grid's characters, or a point's or a ramp's field, they take back and restore what you've typed since entering it, a key or a paste at a time, and go no further. If you've typed nothing there, or the page has rewritten the field since, they do what the buttons do.

In a window under 1100 px wide, the page scrolls. The workbench opens at its top, and a press on a picture never scrolls it. The tree's keys do, to keep their row in view. Checks and the credits come last there, so that no picture moves as they change.

If a typed number moves the picture, a press takes the part or the point that was showing under the pointer, and a click without a drag moves no part.

Saving a form changes only the fields that you changed in it, so what another tab did to the rest is kept. A field that you put back as it opened isn't changed.

A tab can miss another's save, so a control that changes the project catches up first, and then works on the newest one. If the part, point, ramp, pose or costume that it acts on has been deleted or replaced meanwhile, it changes nothing, and the page shows what's there now. Renaming a point, a ramp, a pose or a costume counts as replacing it. Typing in a grid that has been redrawn meanwhile changes nothing either.

The browser keeps one project. If it has no room, the page says so, and asks before you leave. The project menu downloads it as a file for another member to open. Opening one replaces the project. To keep yours, take parts from the file instead.

**A downloaded project is your backup.** The page uses the browser's ordinary storage, and a browser that's killed can lose its latest saves.

If the page can't read what the browser saved, it shows the sample, with a warning that offers to download that save. The project menu offers it too, for as long as the browser holds it, even after edits and reloads. If there are several, it lists them oldest first. The file is the saved text exactly.

## Flipping in place

A flip (H or V) swings a part about its pivot. A **flip in place** (Shift+H or Shift+V) mirrors the selected part, with its branch, within the smallest box around that branch's pixels, so it takes up the same columns and rows as before.

- A grid's empty margins don't count toward the box, and neither do parts that the current costume leaves off, though those go with the branch. Pixels that other parts cover do count, or two flips wouldn't restore the picture.
- Left, right, top and bottom are the stage's, however the part or its parents are flipped or turned.
- Only that part's flips and offset change, which shows in every costume. It's one step for Undo.
- There's no box if the branch is left off, is empty, or is completely hidden and would stay so. Then nothing changes, Undo gets no step, and the page says why.
- With **In every pose** on, each pose is flipped within its own box, in the current costume. If only some poses have no box, those stay as they are, and the page names them.

## Taking parts from a file

**Take parts from a file…**, in the project menu, reads a downloaded project and shows its tree. Choose one part, with its branch, and either add it or update one of your parts from it. Names of parts, points, poses, costumes and ramps match as artists' names do, and whatever you already have keeps your spelling.

**Adding** puts the branch at any point or pivot of yours, or by itself, last among its new siblings.

- Each part comes with its name, artist, drawing, pivot, points, own ramp and order. The top part's offset counts from its new point.
- In each of your poses, it stands as it does in the file's pose of that name, or else in the file's first. In each of your costumes, it has its own choices from the file's costume of that name, or else none. The file's other poses and costumes don't come.
- A ramp that it uses, as its own or by those choices, becomes your ramp of that name, with your shades. If you have none, it's added after yours. No other ramp comes.

**Updating** pairs the two chosen parts, and then their children by name, with namesakes in tree order.

- A paired part takes the file's drawing, pivot, artist and points, and keeps all else. Points pair by name, and one that only you have stays at the same distance from the pivot.
- The file's unpaired children are added, at the point of the same name. Your unpaired parts stay.
- Untick a part that would be redrawn, and it stays as it is. It only gains a point that it lacks and an added child needs, at the file's distance from the pivot. Its children are still updated.

Before you confirm, the page shows your current variant as it would be. It names the parts to be redrawn and added, any that no costume would wear, the ramps to be added, those whose shades differ from yours, and the poses and costumes that don't come. Confirming is one step for Undo, and selects the top part. If nothing would change, it says so. A file that can't be opened, or a result beyond the limits below, is refused whole, with the reason.

## The rules it keeps

The proofs start from a project's tree and grids, and end at the bytes of an image and the text of the credits. Three things are only tested, for every rule:

- **The controls:** that a button, a key, a drag or a drop acts on the right part, pose and costume, in the right direction and by the right distance.
- **What you see and download:** the stage, the small pictures, the messages, and the PNG that the browser makes.
- **Which spellings count as one name,** whether of an artist, a part, a point, a pose, a costume or a ramp.

A branch is a part with all that hangs from it. A part is worn unless the costume leaves off it or a part above it.

| Rule | Proved | Also only tested |
|-|-|-|
| Every part lands on whole pixels. | Each digit of a part's grid becomes one whole pixel, where the offsets, flips and turns of the part and its parents put it. No two cells of a part land together. | Turning typed text and strokes into a grid. |
| Flipping twice restores the identical picture. | A flip mirrors the part's whole branch about its pivot, and moves nothing else. Two flips give back the identical tree, and so the same pictures. So do two flips in place, if both are made in the same costume. | |
| A flip in place mirrors a branch within its box. It moves no pixel outside the branch, and changes no drawing, pivot or point. | In each chosen pose, the box is the smallest around the branch's worn pixels, covered or not. Every pixel of the branch, worn or not, is mirrored, and the box is the same afterward. Only that part's flips and offset change, and the other poses stay as they were. A pose is skipped just when the branch has no worn pixel, or would be completely hidden both before and after. | That it's one step for Undo. |
| Moving a part to a new parent with its position held shifts none of its pixels. | No pixel of any part shifts, in any pose, though colors, covering and what's worn may change. Within the limits below, a move is refused just when the new parent is in the part's own branch, and nothing changes then. The part is behind its new parent in the same poses as before. No two other siblings change places. | |
| After a move to a new parent, the message names exactly the costumes in which the part's wearing or ramp changed. | The three lists (now left off, now worn, in a different ramp) each have just the right costumes, in the project's order. | That the lists compare the project just before and just after the move. |
| Credits name exactly the artists whose pixels are visible. | A variant's credits name each artist who has a part that shows, and nobody else. No spelling is listed twice. The text to download has a line of those names for every variant. | The order of the names, their pixel counts and part names, and that the text can't be misread. |
| Respelling an artist changes no pixel and no other artist's credit, and nobody is credited twice. | All of that artist's parts take the new spelling, no others do, and the count of them is right. Nothing else in the tree changes but the name of the part that you're editing. If each artist had one spelling, each still has. | That each artist also keeps to one spelling when you open a project, add a part or take parts in. Comparing the pictures and credits before and after. |
| A picture is what the tree and the costume say. | Each place shows the frontmost worn part that has a pixel there, in the ramp that this part inherits. It's empty where there's none. "Where the brief was silent" says which part is in front, and which ramp wins. | |
| The sheet has every variant, whole. | The sheet's image, and one variant's, have the picture's color wherever it has a pixel, and are transparent elsewhere. Nothing is cut off, and no cell spills into another. An image is refused just when it would be over 4096 px on a side, with its margins. | That the margin is one pixel. |
| A change to one pose or costume leaves the others alone. | Moving, snapping or sending a part behind in one pose leaves the other poses as they were, and so does adding or deleting a pose. Dressing, adding or deleting a costume leaves the other costumes as they were. A new pose or costume is a copy. A variant looks the same for as long as its pose, its costume, the parts and the ramps stay as they are. | That no two have the same name. |
| Hidden parts and merging neighbors are pointed out. | A part is reported as hidden just when it's worn and has pixels, and none of them shows. Two parts are reported as merging just when visible pixels of theirs share a side and look alike. | Which colors look alike. The length of a merging border, its marks and its place in the list. |
| Taking parts in deletes nothing of yours and changes no part's ramp. Outside the updated branch, no pixel of yours moves or changes color. | Every part stays, with its name, parent, order, poses and the names of its points, and is worn as it was, in the same ramp. Every ramp, pose and costume stays. Outside the updated branch, your pixels keep their places and colors, though new or redrawn parts may cover them. Inside it, an update may replace drawings, pivots and artists, and move points. An unticked part can only gain points, but it still moves if what it hangs from does. | Which parts pair, that only those are redrawn, and what they take from the file. Which points an unticked part gains. That no part or costume of yours names a missing ramp, which the proof about ramps and colors assumes. |
| An added branch has the file's shades (1 to 5), stacking and artists, at the same places relative to its top part. | Adding copies just the chosen branch, and any part that an update adds comes with its whole branch. Each copy has its original's name, grid, pivot, points and artist. In each of your poses, the branch is arranged and stacked as in the file's pose of that name, or else in the file's first. | Its colors, and which costumes wear it. Where its top part hangs, and which branches an update adds. |
| Repeating an update, with the same choices, changes nothing. | Nothing. | All of it, on random projects. |

It's also proved that the tree has no loop and no missing parent or attachment point, that deleting a part removes just its branch and leaves the rest dressed as it was, and that a ramp's shades run from dark to light, by luma.

Some limits aren't proved, but are checked on each change and on each file that's opened. Colors are opaque, so only the frontmost pixel is visible. Each part has an artist, and at most 500 parts above it. A point's column and row are from -31 to 31, and no offset or id is over a million. The proofs say nothing of a command that stops with an error, as one would if a number overflowed.

Undo and its keys, saving, forms, catching up with other tabs, keeping a picture still under the pointer, files and their mending, mistyped grids, unreadable saves, editing points and ramps, going from a field to a picture, and all that the page shows are only tested. `session.tests` makes random edits to parts, points, poses and costumes, and compares the pixels, colors, credits, hidden parts, merges and sheet with the slow model in `model.tests`. It flips each of those parts in place too, and `state/posing.tests` does so from the page, by keys and on a phone. `intake/random.tests` takes parts between random projects, and compares the result with the slow model in `intake/model.tests`. `views/intake_dialog.tests` reads the preview and its lists back, by keys, on a phone and while another tab edits. `sheet.tests` reads the credits' text back, with awkward names in it. `names.tests` spells names in many ways, typed and in files, and `state/document.tests` tries a tab that sleeps, fills its storage or is left. `state/drawing.tests` tries a mistyped grid against all that should keep it or end it, and `state/unreadable.tests` gets damaged saves back byte for byte. `unheard.tests` uses the controls just after a save that their tab missed, and `views/form_dialog.tests` does so for each field of a form. `undo_keys.tests` holds the keys to the buttons, and `views/workbench.tests` drags in windows of many sizes, by mouse and by emulated touch. `typing.tests` tries each kind of field against clicks, drags and touches, and the page tests read the drawings and the downloaded PNGs back pixel by pixel. No test can hold a color picker open, so keeping its shade on a click outside was only tried by hand.

## Where the brief was silent

- A part has one artist. Names that differ only in case, spacing or invisible characters count as one person, whether they're typed or come in a file. So two members who have one name should sign differently, as with "Ana S." and "Ana L.".
- Saving another spelling of a part's own artist respells them on all their parts, and the page says how many others changed. That's one step for Undo, together with any change to the part's name. A new part, or one that's given to a different artist, takes the spelling that the project has for them. In a file, the first spelling is kept.
- A name takes one line, and loses any control characters. In a file, one with nothing to see becomes Unnamed, though a file with a blank artist is refused.
- No two poses, costumes, ramps or points of a part have the same name, and no point is called pivot. A name that's taken gets a number, even in a file.
- In the credits' text, a name with a comma, a colon, a quote or a control character is written as a JSON string, and so is the name Nobody. So `"Silva, Ana", Bia` is two artists. The title takes one line.
- The workbench stays on its pose and its costume for as long as they're there, whatever Undo or another tab does to the others.
- A file's choice of a part or a ramp that it doesn't have is forgotten.
- A shade in an open color picker counts as typing.
- In the small picture, a click where the chosen point was showing puts it there, even if a number has just been typed for it.
- A ramp has five shades. The nearest ramp up the tree wins, a costume's choice for a part beats that part's own, and a part with none takes the project's first.
- Parts can turn by quarters as well as flip.
- A branch is painted as a whole, behind its parent or in front. Of two siblings on the same side, the one lower in the tree is in front. The same goes for parts that stand by themselves.
- A held part keeps its position, and inherits the rest from its new parent. So it may change color, cover other parts, or be left off with that parent.
- After a move to a new parent or to none, held or not, the page names the costumes in which that part is now left off, is now worn, or is still worn and takes a different ramp. A name with a comma or an "and" in it goes in quotes. The message stays until you dismiss it or the project next changes. A move that changes no costume gets a passing note if it's held, and none if it isn't. Covering is left to Checks.
- A part that's empty or left off isn't called hidden.
- Two parts merge wherever their visible pixels share a side, and are less than 0.04 apart in Oklab. Since Oklab stretches the darkest colors, they also merge if their red, green and blue each differ by 8 or less, out of 255.
- A point whose name differs from the file's only in spelling keeps yours, and that isn't a redrawing.
- Until you pick the part to update, it's your part of the same name: the selected one if that has it, or else the first.
- If another tab edits while you're taking parts, the preview follows it, and your choices stay with their parts for as long as those are there. A change that this tab hadn't heard of is shown first, and you confirm again.
- Ramps that come from a file are added in the order that its tree first uses them.
- A part that stands by itself in a file, but was behind its last parent, is behind the one that you add it to, as it would be after a move.
- A grid is at most 32 × 32. A project can have any number of parts, poses and costumes, but a large one is slow: with 200 parts and 81 variants, All variants took two seconds to open. Between two projects of 2000 parts, a preview of taking parts took up to three seconds, and confirming took five. With 2000 parts, a flip in place in all four poses took just over a second.

## Limits

- A straight and a curled apostrophe make two artists, as in `Bia D'Ávila` and `Bia D’Ávila`.
- Each repeat of a held arrow key is one of Undo's 200 steps.
- Shades are ordered by luma, which for a strong blue isn't the order that the eye sees.
- In a narrow window, a selection that's made other than on a picture, such as by a link in Checks, scrolls the page to the tree's row.
- Ctrl+Z in a grid doesn't take back several lines that an input method inserts at once. The Undo button does.

## The code

In site/src, the files at the top, with rig/, picture/, sheet/, intake/, in_place/ and proofs/, are the rules, and have no vars or views, apart from app.stet. Start with geometry.stet, rig.stet and picture.stet. picture/seen.stet says what it means for a part to show, in_place/box.stet says what a flip in place does, mending.stet puts right a project that's read, and intake.stet takes parts from one. subject.stet says what a control acts on, which each change has to name. state/ has what the page remembers, views/ has what it draws, and sample/ has the first project.

The browser's storage has the project under `project`, and any unreadable saves under `project.unread`, `project.unread.2` and so on. `project.id_uses` counts how often each part's id has come into use, so that a tab can tell a part from another that has taken over its id. It isn't in a downloaded project.

The page uses Stet's look, icons, tree_view, panes, data_table, zoomable, code_view, undo and uploads' file button, and its dialogs, toasts, tabs, menus, tooltips, shortcuts and combobox. code_view's field is there for its line numbers, and is kept from indenting. The page leaves out these:

- **zoomable on the stage,** where a drag has to move a part and not the view. The sheet uses it.
- **diff_view,** since it compares text, and a redrawing is judged by its two pictures.
- **sortable,** since the tree has its own moving rows, and a ramp's order comes from its shades.
