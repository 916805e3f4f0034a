// The designs that were put aside to make way for another. Unlike Undo's steps, they're saved.
import json { Json }
import ./design { Design }

pub data Entry { design: Design, put_aside: Moment }
pub Entry is Json

// The oldest comes first. None is ever taken off, so each keeps its number.
pub type Shelf { pub readonly entries: List<Entry> = [] }
pub Shelf is Json

pub fn Shelf.new() -> Shelf { Shelf {} }

pub fn Shelf.has(self, design: Design) -> Bool { @entries.any(entry => entry.design == design) }

pub fn Shelf.put(edit self, design: Design, now: Moment) {
  claim @has(design)
  claim every i, entry in old @entries { @entries.get(i) == entry }

  if not @has(design) { @entries.push(Entry { design, put_aside: now }) }
}
