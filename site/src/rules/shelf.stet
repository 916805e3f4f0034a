// The designs that were put aside to make way for another. Unlike Undo's steps, they're saved.
import json { Json }
import ./design { Design }

// `removed_before` counts the older entries that are gone, whose numbers this one skips.
pub data Entry { design: Design, put_aside: Moment, removed_before: Size = 0 }
pub Entry is Json

// An entry as the designer knows it.
pub data Listing { key number: Int, design: Design, put_aside: Moment }

// The oldest comes first. `removed` counts all the entries that are gone.
pub type Shelf { entries: List<Entry> = [], removed: Size = 0 }
pub Shelf is Json

pub fn Shelf.new() -> Shelf { Shelf {} }

pub fn Shelf.has(self, design: Design) -> Bool { @entries.any(entry => entry.design == design) }

pub fn Shelf.listings(self) -> List<Listing> { List.filled_by(@entries.size, i => @listing(i)) }

fn Shelf.listing(self, at: Int) -> Listing {
  Entry { design, put_aside, removed_before } = @entries[at]
  Listing { number: at + 1 + removed_before, design, put_aside }
}

spec fn Shelf.numbers_used(self) -> Int { @entries.size + @removed }

pub fn Shelf.put(edit self, design: Design, now: Moment) {
  claim @has(design) and @entries.size >= old @entries.size
  claim every i in 0..old @entries.size { @listing(i) == (old self).listing(i) }

  // A new entry gets a number that's never been used.
  claim every i in old @entries.size..@entries.size {
    (old self).numbers_used() < @listing(i).number <= @numbers_used()
  }

  if not @has(design) {
    @entries.push(Entry { design, put_aside: now, removed_before: @removed })
  }
}

// Just that entry goes, and the others are listed as they were. If another tab has already removed
// it, nothing changes.
pub fn Shelf.remove(edit self, unwanted: Listing) {
  spec size = old @entries.size
  claim if every i in 0..size { (old self).listing(i) != unwanted } {
    identical(self, old self)
  } else {
    @entries.size == size - 1 and any gone in 0..size {
      (old self).listing(gone) == unwanted and every i in 0..size - 1 {
        @listing(i) == (old self).listing(if i < gone { i } else { i + 1 })
      }
    }
  }

  claim @numbers_used() == (old self).numbers_used()

  at = @listings().find(unwanted) else return
  _ = @entries.remove(at)
  for i in at..@entries.size { @entries[i].removed_before += 1 }
  @removed += 1
}
