// A drilling template: an SVG file that prints each spacing at full size, over any warnings.
import markup
import ./cut_list { Row }
import ./design { Design }
import ./drilling { Units }
import ./figures
import ./findings { Finding }
import ./study { Study }

const margin = 25.0
const row_height = 36.0

// The sheet is this high with no warnings, and gets longer to hold them.
const plain_height = 225
const warning_height = 10

pub fn svg(study: Study) -> Text {
  (rows, units) = (cut_list.rows(study), study.design.units)
  longest = drilling.millimeters(rows.map(row => row.drilled).max() else 0)
  width = max(longest, 140.0) + 2.0 * margin
  var strips = List<Html>(), notes = List<Html>()
  for i, row in rows { strips.push(strip(row, units, 44.0 + F64(i) * row_height)) }
  for i, (hole, place) in cut_list.places(study) {
    notes.push("<text x='{margin}' y='{176 + 6 * i}'>{hole}: {place}</text>")
  }

  warnings = findings.warnings(study)
  var height = plain_height
  if not warnings.is_empty() {
    notes.push("<text x='{margin}' y='{height}' font-size='5'>Warnings</text>")
    height += 7
    for warning in warnings {
      notes.push(warning_lines(warning, height))
      height += warning_height
    }
  }

  (check_length, check_label) = match units {
    :millimeters => (100.0, "100 mm")
    :inches => (101.6, "4 in")
  }

  file: Html = """
    <svg xmlns="http://www.w3.org/2000/svg" width="{width}mm" height="{height}mm" viewBox="0 0 {width} {height}"
      font-family="sans-serif" font-size="3.5">
    <text x="{margin}" y="14" font-size="5">Footrest linkage, drilled to {figures.with_symbol(study.design.pitch(), units)}</text>
    {legend(study.design)}
    {strips}
    {notes}
    <path d="M {margin} 205 v 3 h {check_length} v -3" fill="none" stroke="black" stroke-width="0.2"/>
    <text x="{margin}" y="214">Print at full size, and check that this line is {check_label}.</text>
    </svg>
    """

  file.text()
}

fn legend(design: Design) -> Html {
  driven = "Link {design.driven.letter} is driven."
  match design.units {
    :millimeters => """
      <text x="{margin}" y="20">Lengths are in millimeters. {driven}</text>
      """
    :inches => """
      <text x="{margin}" y="20">The four spacings and the check line are in inches. {driven}</text>
      <text x="{margin}" y="25">The places of the pivots and points, and lengths in warnings, are in millimeters.</text>
      """
  }
}

// On one line, a title and its detail could run off the narrowest sheet.
fn warning_lines(warning: Finding, y: Int) -> Html {
  // SVG would close up the spaces in an obstacle's name.
  title: Html = if warning.title.contains("  ") {
    "<tspan xml:space='preserve'>{warning.title}</tspan>"
  } else {
    "{warning.title}"
  }

  """
    <text x='{margin}' y='{y}' font-weight='bold'>{title}</text>
    <text x='{margin}' y='{F64(y) + 4.5}'>{warning.detail}</text>
    """
}

fn strip(row: Row, units: Units, y: F64) -> Html {
  length = drilling.millimeters(row.drilled)

  // The sheet is drawn in millimeters, of which a sixteenth of an inch has four decimals.
  spacing = length.to_fixed(if units == :inches { 4 } else { 1 })
  """
    <g transform="translate({margin} {y})">
    <text y="-12">{row.part}: {figures.with_symbol(row.drilled, units)}</text>
    <g fill="none" stroke="black" stroke-width="0.2">
    <rect x="-10" y="-10" width="{length + 20.0}" height="20" rx="10"/>
    <circle cx="0" r="3"/><circle cx="{spacing}" r="3"/>
    <path d="M -6 0 H {length + 6.0} M 0 -6 V 6 M {spacing} -6 V 6"/>
    </g>
    </g>
    """
}
