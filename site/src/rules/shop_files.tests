// Reads both files back, and compares them with the findings that the page lists.
import csv
import ./cut_list
import ./examples { starting_design }
import ./findings { Finding }
import ./helpers {
  framed, in_inches, in_random_frame, model_of, rail, raised_design, recliner_design, study_of,
  wild_design,
}
import ./study { Study }
import ./template

fn check_csv(found: Study, warnings: [Finding]) {
  text = cut_list.csv_file(found)
  rows = csv.rows(text, ',')
  ticks_per_unit = if found.design.units == :inches { 80.0 * 25.4 } else { 80.0 }
  expect rows[1..5].map(row => row[1].to_float() else panic("a spacing is a number"))
    == cut_list.rows(found).map(row => F64(row.drilled) / ticks_per_unit)

  expect rows.size == 5 + warnings.size and text.starts_with("\u{feff}") != warnings.is_empty()
  for i, warning in warnings {
    expect rows[5 + i] == ["Warning", warning.title, warning.detail]
  }
}

fn between(text: Str, start: Str, end: Str) -> Text {
  (text.cut_text(start).1 else panic("there's no {start}")).cut_text(end).0
}

fn number_between(text: Str, start: Str, end: Str) -> F64 {
  between(text, start, end).to_float() else panic("there's no number after {start}")
}

fn unescaped(markup: Str) -> Text {
  text = markup.replace("<tspan xml:space='preserve'>", "").replace("</tspan>", "")
  expect not text.has('<') and text.contains("  ") == markup.contains("preserve")
  text
    .replace("&#39;", "'")
    .replace("&quot;", `"`)
    .replace("&lt;", "<")
    .replace("&gt;", ">")
    .replace("&amp;", "&")
}

fn check_template(found: Study, warnings: [Finding]) {
  svg = template.svg(found)
  (width, height) = (number_between(svg, `width="`, "mm"), number_between(svg, `height="`, "mm"))
  expect between(svg, `viewBox="`, `"`) == "0 0 {width} {height}"

  var wanted: List<Text> = if warnings.is_empty() { [] } else { ["Warnings"] }
  for warning in warnings { wanted.extend([warning.title, warning.detail]) }

  // The four holes' places come first.
  lines = svg.split_text("<text x='25'").list()[5..]
  expect lines.map(line => unescaped(between(line, ">", "</text>"))) == wanted

  // All the rest of the sheet is above 215 mm. A line is 4 mm high, with under 2 mm to a letter.
  var above = 215.0
  for i, line in lines {
    y = number_between(line, "y='", "'")
    expect above + 4.0 <= y <= height - 5.0 and 25.0 + 2.0 * F64(wanted[i].size) <= width - 25.0
    above = y
  }
}

test "both files have every warning, in order, and the template has room for them" {
  set_time_limit(120s)
  var titles = Set<Text>(), most = 0
  for seed in 0..1500 {
    for design in [wild_design(seed), raised_design(seed)] {
      :built(found) = study.review(design) else continue
      if not found.is_accepted() { continue }
      warnings = findings.list(:built(found)).filter(it => it.tone != :good)
      expect warnings.size == found.hazards.size + found.cautions().size
      check_csv(found, warnings)
      check_template(found, warnings)
      for warning in warnings { titles.add(warning.title) }
      most = max(most, warnings.size)
    }
  }

  expect most >= 15
  for kind in ["Pinch", "Close to locking", "Pivot", "Doesn't tuck", "Doesn't finish"] {
    expect titles.any(title => title.starts_with(kind))
  }
}

// Reads a label such as "7 7/16".
fn inches_in(label: Str) -> F64 {
  label.split(' ').list().sum(word => {
    (over, under) = word.cut('/')
    (over.to_float() else panic("a number")) / ((under else "1").to_float() else panic("a number"))
  })
}

test "in inches, each strip's label and holes and the CSV have the model's spacing" {
  set_time_limit(120s)
  var accepted = 0
  for seed in 0..1500 {
    design = in_inches(if seed % 5 == 0 { recliner_design(seed) } else { wild_design(seed) })
    :built(found) = study.review(design) else continue
    if not found.is_accepted() { continue }
    accepted += 1
    check_csv(found, findings.warnings(found))
    check_template(found, findings.warnings(found))

    bars = model_of(design)
    (a, b) = if design.driven == :a {
      (bars.driver, bars.follower)
    } else {
      (bars.follower, bars.driver)
    }

    (rows, svg) = (csv.rows(cut_list.csv_file(found), ','), template.svg(found))
    strips = svg.split_text("<g transform").list()
    for i, length in [a, b, bars.bracket, bars.side_panel] {
      (row, strip) = (rows[i + 1], strips[i + 1])
      inches = inches_in(between(strip, ">{row[0]}: ", " in<"))
      expect row[1].to_float() == inches and (inches * 25.4).is_near(length, 1e-9)
      expect number_between(strip, `<circle cx="0" r="3"/><circle cx="`, `"`) == length
      expect number_between(strip, "V 6 M ", " ") == length
      expect 25.0 + length + 10.0 < number_between(svg, `width="`, "mm")
    }
  }

  expect accepted > 100
}

test "they name each obstacle just as it was typed" {
  set_time_limit(120s)
  var named = Set<Text>()
  for seed in 0..600 {
    design =
      in_random_frame(if seed % 2 == 0 { starting_design() } else { recliner_design(seed) }, seed)
    :built(found) = study.review(design) else continue
    if not found.is_accepted() { continue }
    warnings = findings.warnings(found)
    check_csv(found, warnings)
    check_template(found, warnings)
    for it in design.frame.obstacles {
      if warnings.any(warning => warning.title.ends_with(" and {it.name}")) { named.add(it.name) }
    }
  }

  expect named.size == 8
}

test "but no name starts a formula in a spreadsheet that splits at semicolons" {
  (name, written) = each(("a; b", "a; b"), ("a;=1+1;", "a;'=1+1;"))
  found = study_of(framed([rail(name, 40, 60, -310, 250)]))
  expect csv.rows(cut_list.csv_file(found), ',')[5][1] == "Pinch between link B and {written}"
}
