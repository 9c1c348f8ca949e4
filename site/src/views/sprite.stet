// Draws pixels in SVG, where one unit is one pixel.
import colors { Color }
import ../area { Area }
import ../geometry { Point }
import ../parts { PartId }
import ../picture { Pixel, drawing_of }
import ../project { Project }

pub view Sprite(pixels: [Pixel], area: Area, ...svg) {
  <svg class="sprite" viewBox={area.view_box()} ...><Pixels pixels={pixels}/></svg>
}

// A part's own drawing, for its row in a tree.
pub view Thumbnail(project: Project, id: PartId, costume: Size) {
  live pixels = drawing_of(project, id, costume)

  <Sprite
    pixels={@pixels}
    area={Area.around(@pixels.map(pixel => pixel.at)).padded(1).squared()}
    width="20"
    height="20"
    aria-hidden="true"
  />
}

// There's one path for each color, since a sprite has far fewer colors than pixels.
pub view Pixels(pixels: [Pixel]) {
  <g class="pixels" shape-rendering="crispEdges">
    for color, places in by_color(pixels) key color.rgba {
      <path fill="{color}" d={squares(places)}/>
    }
  </g>
}

fn by_color(pixels: [Pixel]) -> Map<Color, List<Point>> {
  var places = Map<Color, List<Point>>()
  for pixel in pixels { places.get_or_insert(pixel.color, []).push(pixel.at) }

  places
}

pub fn squares(places: [Point]) -> Text { places.map(at => "M{at.x} {at.y}h1v1h-1z").join("") }

// A checkerboard of single pixels, which shows where a drawing is empty.
pub view Backdrop(id: Literal, area: Area) {
  <pattern id={id} width="2" height="2" patternUnits="userSpaceOnUse">
    <path d="M0 0h1v2h1v-1h-2z" fill="#fff" fill-opacity="0.1"/>
  </pattern>
  <rect class="backdrop" x={area.left} y={area.top} width={area.width} height={area.height}/>
  <rect fill="url(#{id})" x={area.left} y={area.top} width={area.width} height={area.height}/>
}

// A path along the sides that these pixels don't share with each other.
pub fn outline(places: Set<Point>) -> Text {
  var path = ""
  for Point { x, y } in places {
    if not places.has(Point(x, y - 1)) { path.add("M{x} {y}h1") }
    if not places.has(Point(x, y + 1)) { path.add("M{x} {y + 1}h1") }
    if not places.has(Point(x - 1, y)) { path.add("M{x} {y}v1") }
    if not places.has(Point(x + 1, y)) { path.add("M{x + 1} {y}v1") }
  }

  path
}
