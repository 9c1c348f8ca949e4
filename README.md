# Shared Sprite Part Tree

A workbench for a pixel art collective. Members draw heads, hats, arms and tools as small grids of characters, and nest them at named attachment points. Parts inherit position, mirroring and color ramps, so one artist's change carries through every pose and costume.

It runs in the browser, with no server. It's written in Stet, whose pages are experimental, and has been tried only in Chromium.

    stet run --watch    # serves it at http://127.0.0.1:8080
    stet prove          # proves the claims
    stet test           # runs the tests, which need Node 22.15 or later, and Chromium
    stet release        # writes the site to site/dist

## Using it

A first visit opens a sample, a street performer in four poses and four costumes. Its artists are made up.

- **Draw** the selected part with the pointer, or type or paste its grid. `1` is a ramp's darkest shade, `5` is its lightest, and `.` is empty.
- **Attach** it to a point of another part, or drag its row in the tree. It keeps its place unless you say otherwise.
- **Dress** a branch in a ramp. A costume can swap ramps, and leave branches off.
- **Pose** on the stage: drag, flip or turn a part, or send it behind its parent, in one pose or in all.
- **Checks** names the parts that are completely hidden, and the neighbors whose colors merge. The stage marks them in pink.
- **All variants** has the sprite sheet and each variant's credits, to download as a PNG and as text.

What you type for a point or a ramp is kept when you press Enter or leave the field, wherever you click. A click or a drag that leaves the field still does its whole job. They're two steps for Undo, with the typing undone last, and Escape calls off the drag alone. A blank name, or a number that no grid could reach, is put back and adds no step.

If a typed number moves the picture, a press takes the part or the point that was showing under the pointer, and a click without a drag moves no part.

The browser keeps one project. The project menu downloads it as a file for another member to open. Opening one replaces the project, and doesn't merge the two.

## The rules it keeps

| Rule | Proved | Only tested |
|-|-|-|
| Every part lands on whole pixels. | Each drawn cell of a part becomes one pixel, at the whole numbers that its parents' offsets, flips and turns give. No two cells of a part land together. | Reading cells from the characters, and drawing pixels on the screen and the sheet. |
| Flipping twice restores the identical picture. | A flip mirrors the part's whole branch about its pivot, and moves nothing else. Two flips give back the identical tree, from which every picture is composed. | That the buttons and keys make that flip. |
| Moving a part to a new parent with its position held shifts none of its pixels. | No pixel of any part shifts, in any pose. The move is refused just when the new parent is in the part's own branch, and nothing changes then. | That a drop or a pick names the right parent. |
| Credits name exactly the artists whose pixels are visible. | The visible pixel at each place is the last one painted there. The credits name each artist who has one, once, and nobody else. | The order of painting, which parts a costume wears, and the credits' pixel counts and part names. |

It's also proved that a part is reported as hidden just when it's painted and none of its pixels is visible, that the tree has no loop and no missing parent or attachment point, and that a ramp's shades are in order of luma.

Finding merged colors, inheriting ramps, Undo, saving, files, going from a field to a picture, and all that the page shows are only tested. `session.tests` compares random edits with a slow model, `typing.tests` tries each kind of field against clicks, drags and touches, and the page tests read the drawings back pixel by pixel. For a PNG, the tests cover the bytes given to the browser's encoder and the size of the result. No test can hold a color picker open, so keeping its shade on a click outside was only tried by hand.

## Where the brief was silent

- A part has one artist. Typed names that differ only in case count as one person.
- A shade in an open color picker counts as typing.
- In the small picture, a click where the chosen point was showing puts it there, even if a number has just been typed for it.
- A ramp has five shades. The nearest ramp up the tree wins, and a part with none takes the project's first.
- Parts can turn by quarters as well as flip.
- A branch is painted as a whole, behind its parent or in front. Of two siblings on the same side, the one lower in the tree is in front.
- A held part keeps its position, and inherits the rest from its new parent. So it may change color, cover other parts, or be left off with that parent.
- A part that's empty or left off isn't called hidden.
- Two parts merge wherever their visible pixels share a side, and are less than 0.04 apart in Oklab.
- A grid is at most 32 × 32. A project can have any number of parts, poses and costumes, but a large one is slow: with 200 parts and 81 variants, All variants took two seconds to open.

## The code

In site/src, the files at the top, with rig/, picture/ and proofs/, are the rules, and have no vars or views, apart from app.stet. Start with geometry.stet, rig.stet and picture.stet. state/ has what the page remembers, views/ has what it draws, and sample/ has the first project.

The page uses Stet's look, icons, tree_view, panes, data_table, zoomable, code_view, undo and uploads' file button, and its dialogs, toasts, tabs, menus, tooltips, shortcuts and combobox. It leaves out these:

- **zoomable on the stage,** where a drag has to move a part and not the view. The sheet uses it.
- **sortable,** since the tree has its own moving rows, and a ramp's order comes from its shades.
