// A design in Millimeters keeps the findings, the link and the files that are recorded here. If a
// checksum changes, so has some design's answer.
import crc
import ./cut_list
import ./design { Design }
import ./examples { Example, starting_design }
import ./findings
import ./helpers { in_random_frame, raised_design, random_design, recliner_design, wild_design }
import ./sharing
import ./study
import ./template

fn checksum(designs: [Design]) -> u32 {
  var sum: u32 = 0
  for design in designs {
    review = study.review(design)
    var text = sharing.encode(design)
    for it in findings.list(review) {
      text.add("{it.tone.name} {it.title} {it.detail} {it.angle else -1}")
    }

    if review is :built(found) and found.is_accepted() {
      text.add(cut_list.csv_file(found) + template.svg(found))
    }

    sum = crc.crc32(sum, text)
  }

  sum
}

test "the examples keep their findings, links and files" {
  expect checksum(Example.all.map(it => it.design())) == 3_311_337_643
}

test "and so do 2,000 other designs with no frame" {
  set_time_limit(120s)
  expect [
    checksum(List.filled_by(500, random_design)),
    checksum(List.filled_by(500, wild_design)),
    checksum(List.filled_by(500, recliner_design)),
    checksum(List.filled_by(500, raised_design)),
  ] == [2_796_469_786, 1_846_112_220, 306_275_212, 232_620_311]
}

test "900 designs in a frame keep their findings, links and files" {
  set_time_limit(120s)
  expect [
    checksum(List.filled_by(300, seed => in_random_frame(starting_design(), seed))),
    checksum(List.filled_by(300, seed => in_random_frame(recliner_design(seed), seed + 300))),
    checksum(List.filled_by(300, seed => in_random_frame(wild_design(seed), seed + 600))),
  ] == [3_614_761_015, 3_804_975_343, 2_562_487_489]
}
