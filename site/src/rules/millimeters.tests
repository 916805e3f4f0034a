// A design in Millimeters has to come out as it did before there were inches. frameless.tests
// covers those with no frame. The checksums here were taken from the program as it was then,
// but for a few refused designs that it wrongly said were out of order.
import ./frameless { checksum }
import ./helpers { framed, in_random_frame, recliner_design, wild_design }

test "900 designs in a frame keep their findings, links and files" {
  set_time_limit(120s)
  expect [
    checksum(List.filled_by(300, seed => in_random_frame(framed([]), seed))),
    checksum(List.filled_by(300, seed => in_random_frame(recliner_design(seed), seed + 300))),
    checksum(List.filled_by(300, seed => in_random_frame(wild_design(seed), seed + 600))),
  ] == [3_614_761_015, 3_804_975_343, 2_562_487_489]
}
