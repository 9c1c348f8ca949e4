// The main screen.
import viewport
import extra/panes { Pane, Panes }
import ./form_dialog
import ./inspector { Inspector }
import ./part_tree { PartTree }
import ./report { Report }
import ./stage { Stage }
import ./variant_strip { VariantStrip }

// The style sheets change their layout at this width too.
const least_width_for_panes = 1100

const layout = [
  Pane { label: "Part tree", size: 250, least: 180 },
  Pane { label: "Stage", least: 500 },
  Pane { label: "Selected part", size: 330, least: 300 },
]

pub view Workbench() {
  live is_wide = viewport.width >= least_width_for_panes
  var has_panes = @is_wide

  // The other layout is built afresh, which would close a form, so it waits for that.
  task follow_window {
    run while not form_dialog.is_any_open
    restart on @is_wide

    @has_panes = @is_wide
  }

  // A tree that has just been drawn scrolls the page to its selected row.
  task start_at_top {
    restart on @has_panes

    await next_draw()
    Window.scroll("html", 0, 0)
  }

  if @has_panes {
    <Panes panes={layout}>
      view pane(index) {
        match index {
          0 => <PartTree/>
          1 => <Easel><Report/></Easel>
          else => <Inspector/>
        }
      }
    </Panes>
  } else {
    <Easel/>
    <div class="below"><PartTree/><Inspector/></div>
    // This grows and shrinks in the middle of a stroke, so no picture may come after it.
    <div class="last"><Report/></div>
  }
}

view Easel(children: view()) {
  <div class="easel">
    <VariantStrip axis={:pose}/>
    <Stage/>
    <VariantStrip axis={:costume}/>
    children()
  </div>
}
