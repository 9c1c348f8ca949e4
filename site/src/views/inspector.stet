// Everything about the selected part.
import icons
import widgets/tabs
import ../parts { Art, PartId }
import ../state/bench
import ../state/cast
import ../state/document
import ../state/stored
import ./attach_panel { AttachPanel }
import ./buttons { IconButton }
import ./draw_panel { DrawPanel }
import ./dress_panel { DressPanel }
import ./part_dialogs { RelabelDialog }
import ./ramps_panel { RampsPanel }

table Topic | label: Str {
  draw      | "Draw"
  attach    | "Attach"
  dress     | "Dress"
  ramps     | "Ramps"
}

pub view Inspector() {
  var topic = Topic.draw

  <section class="inspector" aria-label="Selected part">
    if (bench.selected, bench.selected_part) is (some(id), some(part)) {
      // Another part may take over this one's id, and mustn't inherit what was typed for it.
      identity = stored.identify(:part(id))
      <Heading key={identity} id={id} art={part.art}/>
      <tabs.Tabs
        id="topics"
        class="topics"
        aria-label="Topics"
        items={Topic.all}
        selected={@topic}
        on.select={@topic = value}
      >
        view label(tab) { {tab.label} }
      </tabs.Tabs>
      <tabs.Panel id="topics" class="panel" key={identity}>
        match @topic {
          :draw => <DrawPanel id={id} cells={part.art.grid}/>
          :attach => <AttachPanel id={id} part={part}/>
          :dress => <DressPanel id={id} art={part.art}/>
          :ramps => <RampsPanel in_use={document.current.coloring(id, bench.variant.costume).ramp}/>
        }
      </tabs.Panel>
    } else {
      <p class="empty">"Add a part, and you can draw it here."</p>
    }
  </section>
}

view Heading(id: PartId, art: Art) {
  var is_relabeling = false

  <header>
    <hgroup><h2>{art.name}</h2><p class="hint">"by {art.artist}"</p></hgroup>
    <IconButton icon={icons.pencil} label="Change name or artist" on.click={@is_relabeling = true}/>
    <IconButton icon={icons.trash_2} label="Delete this branch" on.click={cast.remove(id)}/>
  </header>
  if @is_relabeling {
    <RelabelDialog id={id} art={art} on.close={@is_relabeling = false}/>
  }
}
