// Everything about the selected part.
import widgets/tabs
import ../parts { Part, PartId }
import ../state/bench
import ../state/document
import ./attach_panel { AttachPanel }
import ./draw_panel { DrawPanel }
import ./dress_panel { DressPanel }
import ./ramps_panel { RampsPanel }

table Topic | label: Str {
  draw      | "Draw"
  attach    | "Attach"
  dress     | "Dress"
  ramps     | "Ramps"
}

pub view Inspector() {
  var topic = Topic.draw

  <section class="inspector" aria-label="Selected part">
    if (bench.selected, bench.selected_part) is (some(id), some(part)) {
      <Heading part={part}/>
      <tabs.Tabs
        id="topics"
        class="topics"
        aria-label="Topics"
        items={Topic.all}
        selected={@topic}
        on.select={@topic = value}
      >
        view label(tab) { {tab.label} }
      </tabs.Tabs>
      <tabs.Panel id="topics" class="panel" key={id}>
        match @topic {
          :draw => <DrawPanel id={id} cells={part.art.grid}/>
          :attach => <AttachPanel id={id} part={part}/>
          :dress => <DressPanel id={id} art={part.art}/>
          :ramps => <RampsPanel in_use={document.current.coloring(id, bench.variant.costume).ramp}/>
        }
      </tabs.Panel>
    } else {
      <p class="empty">"Add a part, and you can draw it here."</p>
    }
  </section>
}

view Heading(part: Part) {
  <header>
    <hgroup><h2>{part.art.name}</h2><p class="hint">"by {part.art.artist}"</p></hgroup>
  </header>
}
