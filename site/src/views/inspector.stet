// Everything about the selected part.
import ../parts { Part, PartId }
import ../state/bench
import ./draw_panel { DrawPanel }

pub view Inspector() {
  <section class="inspector" aria-label="Selected part">
    if (bench.selected, bench.selected_part) is (some(id), some(part)) {
      <Heading part={part}/>
      <div class="panel" key={id}><DrawPanel id={id} cells={part.art.grid}/></div>
    } else {
      <p class="empty">"Add a part, and you can draw it here."</p>
    }
  </section>
}

view Heading(part: Part) {
  <header>
    <hgroup><h2>{part.art.name}</h2><p class="hint">"by {part.art.artist}"</p></hgroup>
  </header>
}
