// Poses and costumes are the two axes of the sheet of variants, and are managed alike.
import ./names
import ./project { Project, Variant }

pub table Axis | title: Str {
  pose         | "Poses"
  costume      | "Costumes"
}

pub fn Axis.names_in(self, project: Project) -> List<Text> {
  match self {
    :pose => project.rig.poses
    :costume => project.costumes.map(costume => copy costume.name)
  }
}

pub fn Axis.position(self, variant: Variant) -> Size {
  match self {
    :pose => variant.pose
    :costume => variant.costume
  }
}

pub fn Axis.with_position(self, variant: Variant, position: Size) -> Variant {
  match self {
    :pose => Variant { ..variant, pose: position }
    :costume => Variant { ..variant, costume: position }
  }
}

// Keeps a place in a list that Undo or another tab may change.
pub data Bookmark { name: Text = "", position: Size = 0 }

pub fn Axis.bookmark(self, project: Project, variant: Variant) -> Bookmark {
  position = @position(variant)
  Bookmark { name: @names_in(project)[position], position }
}

// This goes by the name. If that's been changed or deleted, it gives whatever has taken its place.
pub fn Axis.find(self, project: Project, mark: Bookmark) -> Size {
  all = @names_in(project)
  all.find(mark.name) else min(mark.position, all.size - 1)
}

// Adds a copy at the end. Names are kept apart, since the credits tell variants by them.
pub fn Axis.add(self, edit project: Project, name: Str, like: Size) {
  unused = names.unused(name, @names_in(project))
  match self {
    :pose => project.rig.add_pose(unused, like)
    :costume => project.add_costume(unused, like)
  }
}

pub fn Axis.rename(self, edit project: Project, position: Size, name: Str) {
  var others = @names_in(project)
  _ = others.remove(position)
  match self {
    :pose => project.rig.rename_pose(position, names.unused(name, others))
    :costume => project.rename_costume(position, names.unused(name, others))
  }
}

pub fn Axis.remove(self, edit project: Project, position: Size) {
  match self {
    :pose => project.rig.remove_pose(position)
    :costume => project.remove_costume(position)
  }
}
