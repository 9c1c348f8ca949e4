// How many times each part's id has come into use, in any tab. subject.stet says why.
import json { Json }
import storage
import ../parts { PartId }

data IdUses is Json { counts: Map<PartId, Int> = Map() }

live saved = storage.slot("project.id_uses", IdUses {}, shows_notice: false)

pub live counts = @saved.value.counts

pub fn read_again() { @saved.read_again() }

pub fn count(ids: [PartId]) {
  if not ids.is_empty() {
    @saved.change(it => for id in ids { it.counts.increment(id) })
  }
}
