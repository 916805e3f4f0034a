import test_tabs
import ./reading { is_near, open_still, path_of, place_of }

with test_tabs

// The figures for the starting design were worked out apart from this program.
test "the first screen has the pivots, and the toe's curve from tucked to open" {
  tab = open_still()
  expect is_near(place_of(tab, ".mechanism .link-a .pivot"), -51.4, 310.7, within: 0.1)
  expect is_near(place_of(tab, ".mechanism .link-b .pivot"), -124.2, 305.2, within: 0.1)

  toe = path_of(tab, ".trace.toe")
  expect is_near(toe[0], -10.9, 31.7) and is_near(toe[toe.size - 1], 300.0, 420.0)
  expect toe.any(it => is_near(it, 225.1, 151.9, within: 2.5))
}
