// Finding the stretches of a swing where some measure, such as a gap, is too small.

// The values from `first` to `last` are all under the limit, and `lowest` is the least of them.
pub data Dip { first: Size, lowest: Size, last: Size }

pub fn dips(values: [F64], limit: F64) -> List<Dip> {
  claim every dip in result { is_dip(values, limit, dip) }
  claim every i, value in values {
    if value < limit {
      any dip in result { dip.first <= i <= dip.last }
    }
  }

  var found = List<Dip>(), at = 0
  while at < values.size {
    if values[at] < limit {
      dip = dip_from(values, limit, at)
      found.push(dip)
      at = dip.last
    }

    at += 1
  }

  found
}

spec fn is_dip(values: [F64], limit: F64, dip: Dip) -> Bool {
  dip.first <= dip.lowest <= dip.last < values.size
    and every i in dip.first..=dip.last { values[dip.lowest] <= values[i] < limit }
}

fn dip_from(values: [F64], limit: F64, first: Size) -> Dip {
  require first < values.size, values[first] < limit
  claim result.first == first and is_dip(values, limit, result)

  var lowest = first, last = first
  while last + 1 < values.size and values[last + 1] < limit {
    last += 1
    if values[last] < values[lowest] { lowest = last }
  }

  Dip { first, lowest, last }
}

expect dips([], 5.0).is_empty()
expect dips([5.0, 9.0], 5.0).is_empty()

expect dips([4.0, 2.0, 3.0, 5.0, 1.0], 5.0)
  == [Dip { first: 0, lowest: 1, last: 2 }, Dip { first: 4, lowest: 4, last: 4 }]
