import ./examples

type Step = put(u8) | remove(u8)

test "the shelf lists what a plain numbered list would" (steps: List<Step>) {
  var shelf = Shelf(), kept = List<Listing>(), ever = List<Listing>()
  for i, step in steps {
    match step {
      :put(choice) => {
        design = Design { ..examples.starting_design(), seat_height: 500 + Int(choice) % 6 }
        now = Moment.checked_from_ms(i) else panic("that's a moment")
        shelf.put(design, now)
        if not kept.any(it => it.design == design) {
          added = Listing { number: ever.size + 1, design, put_aside: now }
          kept.push(added)
          ever.push(added)
        }
      }

      // This may be one that has already gone.
      :remove(choice) => if not ever.is_empty() {
        unwanted = ever[Int(choice) % ever.size]
        shelf.remove(unwanted)
        kept.retain(it => it.number != unwanted.number)
      }
    }

    shelf = json.decode<Shelf>(json.encode(shelf))
    expect shelf.listings() == kept
  }
}
