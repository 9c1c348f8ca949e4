// The project that a first visit opens: a street performer, in four poses and four costumes.
import colors
import ../geometry { Motion, Point }
import ../grid { Grid }
import ../parts { Anchor, Art, Joint, PartId, RampId }
import ../project { Project }
import ../ramp { Ramp }
import ../rig { Rig }
import ./drawings { Drawing }

table Dye | label: Str | shades: Str {
  mata    | "Mata"     | "#0f3b35 #14663f #1f9a48 #62c84e #c4ee7c"
  canela  | "Canela"   | "#47201c #7c3f2a #a8603a #c98450 #e6ad74"
  noite   | "Noite"    | "#150d1f #241733 #3a2749 #58406a #85699a"
  urucum  | "Urucum"   | "#4f1030 #9c1b3a #de3640 #ff7354 #ffc09a"
  ouro    | "Ouro"     | "#6b3a12 #c47a12 #f2ab1c #ffd83d #fff6b0"
  anil    | "Anil"     | "#181a52 #23368f #2a5cd0 #4f94f2 #a8d8ff"
  couro   | "Couro"    | "#2e1710 #4f2c14 #78481c #9c7030 #d8bc84"
  algodao | "Algodão"  | "#1c1426 #8e8fb0 #c3c6dc #e8e9f2 #ffffff"
  acai    | "Açaí"     | "#2f0f4a #6a1b8f #b02fb0 #f060b8 #ffc4e4"
  confete | "Confete"  | "#2a5cd0 #e5303c #22b04c #ffd83d #ffffff"
}

fn Dye.id(self) -> RampId { Int(self) + 1 }

fn Dye.ramp(self) -> Ramp {
  Ramp(@label, @shades.split(' ').list().map(hex => colors.parse(hex) else panic("a bad color")))
}

// A parent comes before its children, and siblings go from back to front.
table Piece    | label: Str     | drawing: Drawing   | parent: Piece? | at: Str          | dye: Dye? {
  torso        | "Torso"        | drawings.torso     | none           | ""               | :mata
  feathers     | "Feathers"     | drawings.feathers  | :torso         | "chest"          | :acai
  belt         | "Belt"         | drawings.belt      | :torso         | "waist"          | :ouro
  left_leg     | "Left leg"     | drawings.leg       | :belt          | "left hip"       | :algodao
  left_sandal  | "Left sandal"  | drawings.sandal    | :left_leg      | "ankle"          | :couro
  right_leg    | "Right leg"    | drawings.leg       | :belt          | "right hip"      | :algodao
  right_sandal | "Right sandal" | drawings.sandal    | :right_leg     | "ankle"          | :couro
  bandolier    | "Bandolier"    | drawings.bandolier | :torso         | "chest"          | :couro
  left_sleeve  | "Left sleeve"  | drawings.sleeve    | :torso         | "left shoulder"  | none
  left_arm     | "Left arm"     | drawings.arm       | :left_sleeve   | "cuff"           | :canela
  right_sleeve | "Right sleeve" | drawings.sleeve    | :torso         | "right shoulder" | none
  right_arm    | "Right arm"    | drawings.arm       | :right_sleeve  | "cuff"           | :canela
  triangle     | "Triangle"     | drawings.triangle  | :right_arm     | "grip"           | :algodao
  umbrella     | "Umbrella"     | drawings.umbrella  | :right_arm     | "grip"           | :confete
  pandeiro     | "Pandeiro"     | drawings.pandeiro  | :right_arm     | "grip"           | :ouro
  berimbau     | "Berimbau"     | drawings.berimbau  | :right_arm     | "grip"           | :couro
  gourd        | "Gourd"        | drawings.gourd     | :berimbau      | "cord"           | :ouro
  head         | "Head"         | drawings.head      | :torso         | "neck"           | :canela
  face         | "Face"         | drawings.face      | :head          | "eyes"           | :algodao
  hair         | "Hair"         | drawings.hair      | :head          | "crown"          | :noite
  flower       | "Flower"       | drawings.flower    | :hair          | "temple"         | :urucum
  hat          | "Leather hat"  | drawings.hat       | :head          | "crown"          | :couro
  stars        | "Stars"        | drawings.stars     | :hat           | "brim"           | :ouro
  crown        | "Crown"        | drawings.crown     | :head          | "crown"          | :ouro
}

type Pose = rest | wave | dance | cartwheel
type Outfit = cangaco | frevo | capoeira | carnaval

const instruments: List<Piece> = [:triangle, :umbrella, :pandeiro, :berimbau]

pub fn project() -> Project {
  var sample = Project("Brincante", Rig("Rest"), Dye.all[0].ramp(), "Cangaço")
  for name in ["Wave", "Dance", "Cartwheel"] { sample.rig.add_pose(name, 0) }
  for name in ["Frevo", "Capoeira", "Carnaval"] { sample.add_costume(name, 0) }
  for dye in Dye.all[1..] { _ = sample.add_ramp(dye.ramp()) }
  for piece in Piece.all { _ = sample.rig.add(piece.art(), piece.joint()) }

  strike_poses(edit sample.rig)
  dress(edit sample)
  sample
}

fn Piece.id(self) -> PartId { Int(self) + 1 }

fn Piece.art(self) -> Art {
  Drawing { artist, pivot, anchors, rows } = @drawing
  grid = Grid.parse(rows) catch _ { panic("the sample has a bad drawing") }
  var art = Art { name: @label, artist, grid, pivot: Point(pivot.0, pivot.1), ramp: @dye?.id() }
  for (name, x, y) in anchors { _ = art.add_anchor(Anchor { name, at: Point(x, y) }) }

  art
}

fn Piece.joint(self) -> Joint? {
  parent = try @parent
  anchors = parent.art().anchors.filter((_, anchor) => anchor.name == @at)
  Joint { parent: parent.id(), anchor: anchors.key_at(0) }
}

fn strike_poses(edit rig: Rig) {
  for piece in instruments + [:feathers] { rig.set_behind(piece.id(), true, :every_pose) }
  for piece in [Piece.right_leg, :right_sleeve, :berimbau] {
    rig.move(piece.id(), :flip_x, :every_pose)
  }

  rig.move(Piece.feathers.id(), :shift(Point(0, -2)), :every_pose)

  for pose in [Pose.wave, :dance] {
    // What the raised hand holds is flipped back, so that it stays upright.
    move(edit rig, pose, [:right_sleeve], :flip_y)
    move(edit rig, pose, instruments, :flip_y)
    move(edit rig, pose, [:triangle], :shift(Point(2, 0)))
  }

  for pose in [Pose.dance, :cartwheel] {
    move(edit rig, pose, [:left_sleeve], :flip_y)
    move(edit rig, pose, [:left_leg], :turn)
  }

  move(edit rig, :dance, [:torso], :flip_x)
  move(edit rig, :cartwheel, [:torso], :flip_y)
  move(edit rig, :cartwheel, [:torso], :shift(Point(0, -17)))
}

fn move(edit rig: Rig, pose: Pose, pieces: [Piece], motion: Motion) {
  for piece in pieces { rig.move(piece.id(), motion, :one_pose(Int(pose))) }
}

fn dress(edit sample: Project) {
  reserve(edit sample, :cangaco, [:hat, :bandolier, :triangle])
  recolor(edit sample, :cangaco, [:torso], :urucum)
  recolor(edit sample, :cangaco, [:left_leg, :right_leg], :anil)

  // The belt merges with the bandolier, and the hat hides the flower, to show what the checks find.
  recolor(edit sample, :cangaco, [:belt], :couro)

  reserve(edit sample, :frevo, [:umbrella])
  recolor(edit sample, :frevo, [:left_leg, :right_leg], :urucum)

  reserve(edit sample, :capoeira, [:berimbau])
  recolor(edit sample, :capoeira, [:torso], :algodao)
  recolor(edit sample, :capoeira, [:belt], :mata)

  reserve(edit sample, :carnaval, [:crown, :feathers, :pandeiro])
  recolor(edit sample, :carnaval, [:torso, :left_sandal, :right_sandal], :ouro)
  recolor(edit sample, :carnaval, [:belt], :acai)
}

fn reserve(edit sample: Project, outfit: Outfit, pieces: [Piece]) {
  for piece in pieces { sample.wear_only_in(piece.id(), [Int(outfit)]) }
}

fn recolor(edit sample: Project, outfit: Outfit, pieces: [Piece], dye: Dye) {
  for piece in pieces { sample.dye(piece.id(), Int(outfit), dye.id()) }
}
