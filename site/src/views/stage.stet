// The large picture of the variant that's on the workbench.
import ../state/bench
import ../state/document
import ./sprite { Backdrop, Pixels }

pub view Stage() {
  live frame = bench.bounds.padded(2).squared(least: 24)

  <div class="stage">
    <svg
      id="stage"
      viewBox={@frame.view_box()}
      role="img"
      aria-label={document.current.variant_name(bench.variant)}
    >
      <Backdrop id="stage-checks" area={@frame.padded(@frame.width * 4)}/>
      <Pixels pixels={bench.composed.visible.values()}/>
    </svg>
  </div>
}
