// A design with no obstacles and no mounting area has to come out as it did before there were
// frames. The checksums here were taken from the program as it was then, but for a few refused
// designs that it wrongly said were out of order.
import crc
import ./cut_list
import ./design { Design }
import ./examples { Example }
import ./findings
import ./helpers { raised_design, random_design, recliner_design, wild_design }
import ./sharing
import ./study
import ./template

pub fn checksum(designs: [Design]) -> u32 {
  var sum: u32 = 0
  for design in designs {
    review = study.review(design)
    var text = sharing.encode(design)
    for it in findings.list(review) {
      text.add("{it.tone.name} {it.title} {it.detail} {it.angle else -1}")
    }

    if review is :built(found) and found.is_accepted() {
      text.add(cut_list.csv_file(found) + template.svg(found))
    }

    sum = crc.crc32(sum, text)
  }

  sum
}

test "the examples keep their findings, links and files" {
  expect checksum(Example.all.map(it => it.design())) == 3_311_337_643
}

test "and so do 2,000 other designs with no frame" {
  set_time_limit(120s)
  expect [
    checksum(List.filled_by(500, random_design)),
    checksum(List.filled_by(500, wild_design)),
    checksum(List.filled_by(500, recliner_design)),
    checksum(List.filled_by(500, raised_design)),
  ] == [2_796_469_786, 1_846_112_220, 306_275_212, 232_620_311]
}
