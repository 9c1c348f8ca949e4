import ./area { Area }
import ./picture { compose }
import ./project { Variant }
import ./sample/sample
import ./views/sprite { Sprite }

var project = sample.project()

view Page() {
  <main class="flow">
    <h1>{@project.title}</h1>
    for costume, worn in @project.costumes key costume {
      <div class="row">
        for pose, name in @project.rig.poses key pose {
          picture = compose(@project, Variant { pose, costume })
          <Sprite
            pixels={picture.visible.values()}
            area={Area.for_rig(@project.rig)}
            width="210"
            role="img"
            aria-label="{worn.name}, {name}"
          />
        }
      </div>
    }
  </main>
}
