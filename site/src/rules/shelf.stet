// All of a maker's mirrors. This is what the browser saves.
import json { Json }
import ./mirror { Mirror }

pub data Shelf { mirrors: List<Mirror> = [], chosen_id: Text = "" }
pub Shelf is Json

// If the chosen mirror has been deleted, the newest takes its place.
pub fn Shelf.on_bench(self) -> Mirror? {
  @mirrors.first_where(it => it.id == @chosen_id) else try @mirrors.last()
}

pub fn Shelf.add(edit self, added: Mirror) {
  @mirrors.push(added)
  @chosen_id = added.id
}

pub fn Shelf.remove(edit self, id: Str) {
  claim every kept in @mirrors { kept.id != id and (old @mirrors).has(kept) }
  claim every other in old @mirrors { other.id == id or @mirrors.has(other) }
  claim @chosen_id == old @chosen_id

  @mirrors.retain(other => other.id != id)
}

pub fn Shelf.find(self, id: Str) -> edit Mirror? {
  @mirrors[try @mirrors.find_where(it => it.id == id)]
}
