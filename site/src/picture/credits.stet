// Whose work can be seen in a picture.
part of picture

// `parts` names the artist's parts that can be seen.
pub data Credit { key artist: Text, pixels: Int, parts: List<Text> }

// Those with the most pixels come first.
pub fn Picture.credits(self, rig: Rig) -> List<Credit> {
  // Everyone with a visible pixel is named, nobody else is, and nobody is named twice.
  claim every _, pixel in @visible {
    any credit in result { drew(credit.artist, pixel.part, rig) }
  }

  claim every credit in result {
    any _, pixel in @visible { drew(credit.artist, pixel.part, rig) }
  }

  claim every j in 0..result.size {
    every i in 0..j { result[i].artist != result[j].artist }
  }

  counts = @visible_counts()
  var artists = artists_of(counts.keys(), rig)
  spec unsorted = artists
  artists.sort_by(artist => (-credit_for(artist, counts, rig).pixels, artist[..]))
  prove every artist: Text { artists.has(artist) == unsorted.has(artist) }

  prove every _, pixel in @visible {
    any artist in artists { drew(artist, pixel.part, rig) }
  }

  prove every artist in artists {
    any _, pixel in @visible { drew(artist, pixel.part, rig) }
  }

  credits = artists.map(artist => credit_for(artist, counts, rig))
  prove every i in 0..artists.size { credits[i].artist == artists[i] }
  credits
}

// The names alone, in the same order.
pub fn Picture.artists(self, project: Project, variant: Variant) -> List<Text> {
  proved require is_picture_of(self, project, variant)
  claim are_credited(result, project, variant)

  credits = @credits(project.rig)
  artists = credits.map(credit => copy credit.artist)
  prove every id: PartId {
    is_seen(project, variant, id) == any _, pixel in @visible { pixel.part == id }
  }

  artists
}

pub spec fn drew(artist: Str, id: PartId, rig: Rig) -> Bool {
  rig.parts.get(id) is some(part) and part.art.artist == artist
}

fn artists_of(ids: [PartId], rig: Rig) -> List<Text> {
  claim every id in ids {
    any artist in result { drew(artist, id, rig) }
  }

  claim every artist in result {
    any id in ids { drew(artist, id, rig) }
  }

  claim every j in 0..result.size {
    every i in 0..j { result[i] != result[j] }
  }

  var artists = List<Text>()
  for id in ids {
    artist = rig.parts[id].art.artist
    if not artists.has(artist) { artists.push(artist) }
  }

  artists
}

fn credit_for(artist: Str, counts: Map<PartId, Int>, rig: Rig) -> Credit {
  claim result.artist == artist

  theirs = counts.filter((id, _) => rig.parts[id].art.artist == artist)
  names = theirs.map((id, _) => copy rig.parts[id].art.name)
  Credit { artist, pixels: theirs.values().sum(), parts: names.sorted() }
}
