// What parts are called, and whom they're by.
part of rig

// Credits tell artists apart by their spelling, so this is what keeps anyone from being named
// twice.
pub spec fn spells_each_artist_one_way(rig: Rig) -> Bool {
  every _, a in rig.parts {
    every _, b in rig.parts {
      if is_same_name(a.art.artist, b.art.artist) { a.art.artist == b.art.artist }
    }
  }
}

// An artist who has a part already keeps that spelling.
pub fn Rig.known_spelling(self, artist: Str) -> Text {
  claim is_same_name(result, artist)
  claim result == artist or any _, part in @parts { part.art.artist == result }
  claim if spells_each_artist_one_way(self) {
    every _, part in @parts {
      if is_same_name(part.art.artist, artist) { part.art.artist == result }
    }
  }

  names.find(artist, @parts.map((_, part) => copy part.art.artist)) else artist
}

// Another spelling of the part's own artist respells them on all their parts. Gives how many other
// parts changed.
pub fn Rig.relabel(edit self, id: PartId, name: Str, artist: Str) -> Size {
  require @parts.has(id)
  spec is_own_artist = is_same_name(artist, (old @parts)[id].art.artist)
  claim @parts[id].art.name == name and is_same_name(@parts[id].art.artist, artist)
  claim every other, was in old @parts {
    (other == id or @parts[other].art.name == was.art.name)
      and if is_own_artist and is_same_name(was.art.artist, artist) {
        @parts[other].art.artist == artist
      } else {
        other == id or @parts[other].art.artist == was.art.artist
      }
  }

  claim result == (old @parts).keys().count(other => {
    other != id and @parts[other].art.artist != (old @parts)[other].art.artist
  })

  // Nothing that a picture is made from changes, and nobody comes to have two spellings.
  claim differ_only_in_labels(old self, self)
  claim if spells_each_artist_one_way(old self) { spells_each_artist_one_way(self) }

  before = copy @parts
  if is_same_name(artist, before[id].art.artist) {
    @respell(artist)
  } else {
    @parts[id].art.artist = @known_spelling(artist)
  }

  @parts[id].art.name = name
  before.keys().count(other => other != id and @parts[other].art.artist != before[other].art.artist)
}

fn Rig.respell(edit self, artist: Str) {
  claim differ_only_in_labels(old self, self)
  claim every id, was in old @parts {
    @parts[id].art.name == was.art.name
      and @parts[id].art.artist
        == if is_same_name(was.art.artist, artist) { artist } else { was.art.artist[..] }
  }

  claim if spells_each_artist_one_way(old self) { spells_each_artist_one_way(self) }

  before = copy @parts
  for id, part in before {
    invariant differ_only_in_labels(old self, self)
    invariant every other, was in old @parts {
      @parts[other].art.name == was.art.name
        and if not _rest.has(other) and is_same_name(was.art.artist, artist) {
          @parts[other].art.artist == artist
        } else {
          @parts[other].art.artist == was.art.artist
        }
    }

    if is_same_name(part.art.artist, artist) { @parts[id].art.artist = artist }
  }

  prove every id, now in @parts {
    names.key_of(now.art.artist) == names.key_of(before[id].art.artist)
  }
}

pub spec fn differ_only_in_labels(a: Rig, b: Rig) -> Bool {
  a.poses == b.poses
    and (every id: PartId { a.parts.has(id) == b.parts.has(id) })
    and every id, was in a.parts {
      b.parts.get(id) is some(now) and identical(now, Part {
        ..was,
        art: Art { ..was.art, name: now.art.name, artist: now.art.artist },
      })
    }
}
