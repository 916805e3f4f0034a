// The hole spacings, and the files that take them to the shop.
import browser
import icons { Icon }
import extra/data_table
import widgets/toasts
import ../rules/cut_list
import ../rules/figures
import ../rules/findings
import ../rules/study { Study }
import ../rules/template

pub view Holes(study: Study) {
  live columns = [
    data_table.column("part", "Part", sortable: false),
    data_table.column("exact", "Exact", sortable: false),
    data_table.column("drilled", "Drill at", sortable: false),
  ]
  live table = data_table.table(cut_list.rows(study), row => row.part, @columns)
  live units = study.design.units
  live is_refused = not study.is_accepted()

  <section class="holes">
    <h2>"Hole spacings, to {figures.with_symbol(study.design.pitch(), @units)}"</h2>
    <data_table.Table table={@table} label="Hole spacings" cards={false}>
      view cell(row, field) {
        match field {
          "exact" => <span class="muted">{figures.exact(row.exact, @units)}</span>
          "drilled" => <strong>{figures.with_symbol(row.drilled, @units)}</strong>
          else => "{row.part}"
        }
      }
    </data_table.Table>
    <details>
      <summary>"Where the holes go"</summary>
      for (hole, place) in cut_list.places(study) key hole { <p><b>{hole}</b>" {place}"</p> }
      if @units == :inches { <small class="muted">"These are in millimeters."</small> }
    </details>
    // A button that's `disabled` would miss a click that enters a number and so mends the design.
    <div class="row">
      <button
        aria-disabled={@is_refused}
        on.click={download(study, "footrest-template.svg", template.svg(study))}
      >
        <Icon name={icons.download}/>"Drilling template"
      </button>
      <button
        aria-disabled={@is_refused}
        on.click={download(study, "footrest-holes.csv", cut_list.csv_file(study))}
      >
        <Icon name={icons.download}/>"CSV"
      </button>
    </div>
    if @is_refused {
      <small class="muted">"Only an accepted design can be sent to the shop."</small>
    }
  </section>
}

pub fn download(study: Study, name: Str, text: Str) {
  claim if not study.is_accepted() { Files.download never called }

  if study.is_accepted() { return Files.download(File([text], name)) }

  // The findings may be scrolled out of sight. The worst comes first.
  toasts.show("No file was made. {findings.of_study(study)[0].title}.", kind: :warning)
}
