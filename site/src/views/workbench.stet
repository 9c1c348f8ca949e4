// The main screen.
import ./report { Report }
import ./stage { Stage }
import ./variant_strip { VariantStrip }

pub view Workbench() {
  <Easel/>
}

view Easel() {
  <div class="easel">
    <VariantStrip axis={:pose}/>
    <Stage/>
    <VariantStrip axis={:costume}/>
    <Report/>
  </div>
}
