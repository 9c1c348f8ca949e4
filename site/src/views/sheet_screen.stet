// Every variant at once, as a sprite sheet and as a table of credits and faults.
import fields
import icons { Icon }
import extra/data_table { column }
import extra/zoomable { Zoomable }
import widgets/menus { Menu, MenuItem }
import ../merges { merging_seams }
import ../project { Project, Variant }
import ../sheet { Cell, Sheet }
import ../state/document
import ../state/exports
import ./sprite { Sprite }

pub view SheetScreen(on.open: Variant) {
  live all = Sheet(document.current)

  <div class="screen">
    <section aria-label="Sprite sheet">
      <header><h2>"Sprite sheet"</h2><Downloads all={@all}/></header>
      <div class="frame">
        <Zoomable label="Sprite sheet" fills>
          <Sprite
            id="sheet"
            class="whole"
            pixels={@all.pixels()}
            area={@all.area()}
            role="img"
            aria-label="Every pose in every costume"
          />
        </Zoomable>
      </div>
      <p id="sheet-size" class="hint">
        "{@all.columns.with_noun("pose", "poses")} across and {@all.rows.with_noun("costume", "costumes")} down. "
        "Each cell is {@all.window.width} × {@all.window.height} px."
      </p>
    </section>
    <Ledger all={@all} on.open={on.open(value)}/>
  </div>
}

view Downloads(all: Sheet) {
  <Menu class="primary">
    view label() { <Icon name={icons.download}/>"Download" }
    for scale in [1, 4, 8] {
      <MenuItem on.click={exports.download_sheet(all, scale)}>"PNG at {scale}×"</MenuItem>
    }
    <MenuItem on.click={exports.download_credits(all)}>"Credits as text"</MenuItem>
  </Menu>
}

data Row { index: Int, variant: Text, credits: Text, checks: Text }
Row is fields.Fields

fn row_for(index: Int, cell: Cell, open: Project) -> Row {
  hidden = cell.picture.hidden_parts().keys().map(id => "{open.rig.name_of(id)} is hidden.")
  merged = merging_seams(cell.picture).map(seam => {
    "{open.rig.name_of(seam.parts.0)} and {open.rig.name_of(seam.parts.1)} merge."
  })

  Row {
    index,
    variant: open.variant_name(cell.variant),
    credits: cell.artist_list(),
    checks: (hidden + merged).join(" "),
  }
}

view Ledger(all: Sheet, on.open: Variant) {
  live rows =
    List.filled_by(all.cells.size, index => row_for(index, all.cells[index], document.current))
  live columns = [
    column("variant", "Variant"),
    column("credits", "Credits", sortable: false),
    column("checks", "Checks"),
  ]
  live ledger = data_table.table(@rows, row => "{row.index}", @columns)

  <section aria-label="Credits and checks">
    <header>
      <h2>"Credits and checks"</h2>
      <data_table.Search table={@ledger} label="Find an artist or a variant"/>
    </header>
    <data_table.Table table={@ledger} label="Variants" class="ledger">
      view cell(row, field) {
        match field {
          "variant" => <Opener all={all} row={row} on.open={on.open(value)}/>
          "credits" => <span class="words artists">{row.credits}</span>
          else => if row.checks.is_empty() {
            <span class="words faults muted">"All clear"</span>
          } else {
            <span class="words faults fault">{row.checks}</span>
          }
        }
      }
    </data_table.Table>
    if @ledger.page_count > 1 { <data_table.Footer table={@ledger}/> }
  </section>
}

view Opener(all: Sheet, row: Row, on.open: Variant) {
  cell = all.cells.get(row.index) else return

  <button class="plain opener" data-tip="Open on the workbench" on.click={on.open(cell.variant)}>
    <Sprite
      pixels={cell.picture.visible.values()}
      area={all.window.squared()}
      width="52"
      height="52"
      aria-hidden="true"
    />
    {row.variant}
  </button>
}
