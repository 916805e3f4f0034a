const fractions: List<Text> = [
  "", "1/16", "1/8", "3/16", "1/4", "5/16", "3/8", "7/16",
  "1/2", "9/16", "5/8", "11/16", "3/4", "13/16", "7/8", "15/16",
]

test "every sixteenth up to 2 m is written in lowest terms, and to four exact decimals" {
  for sixteenths in 1..=1260 {
    (ticks, whole, rest) = (sixteenths * 127, sixteenths / 16, sixteenths % 16)
    expect on_rule(ticks, :inches)
      == "{if whole > 0 { "{whole}" } else { "" }} {fractions[rest]}".trim()
    expect decimal(ticks, :inches) == "{whole}.{(rest * 625).zero_pad(4)}"
    expect brief(ticks, :inches) == on_rule(ticks, :inches)
  }
}

test "every tenth up to 2 m is written with one decimal" {
  for tenths in 1..=20_000 {
    expect with_symbol(tenths * 8, :millimeters) == "{tenths / 10}.{tenths % 10} mm"
  }
}

test "in brief, a whole number of millimeters has none" {
  for tenths in 1..=20_000 {
    expect brief(tenths * 8, :millimeters)
      == if tenths % 10 == 0 { "{tenths / 10}" } else { "{tenths / 10}.{tenths % 10}" }
  }
}

expect exact(127.0, :inches) == "5.000" and exact(188.94, :inches) == "7.439"
