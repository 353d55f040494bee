// The log and the well as files, and on paper.
import browser
import csv
import icons { Icon }
import widgets/menus { Menu, MenuItem }
import ./logbook
import ./rules/depth_log { DepthLog }
import ./rules/drafts { Warning }
import ./rules/lengths { meters }
import ./rules/well { Well }

table Sheet | label: Str  | headings: Str {
  runs      | "Runs"      | "from_m,to_m,recovered_m,lost_m,recovery_percent,rqd_percent,fractures,fractures_per_m"
  layers    | "Layers"    | "from_m,to_m,rock"
  fractures | "Fractures" | "depth_m,stained"
  zones     | "Zones"     | "from_m,to_m,fractures,stained"
}

fn rows_of(log: DepthLog, sheet: Sheet) -> List<List<Text>> {
  match sheet {
    :runs => log.runs.map(run => [
      meters(run.depths.from),
      meters(run.depths.to),
      meters(run.recovered),
      meters(run.lost),
      "{run.recovery()}",
      "{run.rqd()}",
      "{run.fractures}",
      run.fractures_per_meter()?.to_fixed(1) else "",
    ])
    :layers => log.layers.map(it => [meters(it.depths.from), meters(it.depths.to), it.fill.label()])
    :fractures =>
      log.fractures.map(it => [meters(it.depth), if it.is_stained { "yes" } else { "no" }])
    :zones => log.zones.map(it => [
      meters(it.depths.from),
      meters(it.depths.to),
      "{it.fractures}",
      "{it.stained}",
    ])
  }
}

// A sheet has no room for the warnings that a picture carries, so the file's name says "draft".
fn download(text: Str, ending: Str, warnings: [Warning]) {
  draft = if warnings.is_empty() { "" } else { " draft" }
  Files.download(File([text], "{logbook.name}{draft} {ending}"))
}

fn csv_of(headings: Str, rows: [List<Text>]) -> Text {
  var writer = csv.Writer.for_programs(',')
  for row in rows { writer.write_row(row) }
  "{headings}\r\n{writer.take_text()}"
}

fn svg_of(id: Literal) -> Text {
  picture = document.get_element_by_id(id) else panic("only a picture that's drawn is offered")
  XMLSerializer().serialize_to_string(picture)
}

fn download_sheet(sheet: Sheet) {
  text = csv_of(sheet.headings, rows_of(logbook.log, sheet))
  download(text, "{sheet.name}.csv", logbook.log_warnings)
}

fn download_chart() { download(svg_of("chart"), "log.svg", logbook.log_warnings) }

fn download_well_sheet(well: Well) {
  rows: List<List<Text>> =
    well.items().map(it => [meters(it.depths().from), meters(it.depths().to), it.label()])
  download(csv_of("from_m,to_m,part", rows), "well.csv", logbook.design_warnings)
}

fn download_well_picture() {
  download(svg_of("well"), "well.svg", logbook.design_warnings)
}

pub view ExportMenu() {
  live well = logbook.design?.well

  <Menu class="ghost" aria-label="Export" disabled={logbook.log.runs.is_empty()}>
    view label() {
      <Icon name={icons.download}/><span class="wide-only">"Export"</span>
    }
    <MenuItem on.click={download_chart()}>"The log as a picture (SVG)"</MenuItem>
    if @well is not none {
      <MenuItem on.click={download_well_picture()}>"The well as a picture (SVG)"</MenuItem>
    }
    <MenuItem on.click={Window.print()}>"Print a report"</MenuItem>
    <hr/>
    for sheet in Sheet.all {
      <MenuItem on.click={download_sheet(sheet)}>"{sheet.label} (CSV)"</MenuItem>
    }
    if @well is some(well) {
      <MenuItem on.click={download_well_sheet(well)}>"Well (CSV)"</MenuItem>
    }
  </Menu>
}
