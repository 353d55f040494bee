// The log as files, and on paper.
import browser
import csv
import icons { Icon }
import widgets/menus { Menu, MenuItem }
import ./logbook
import ./rules/depth_log { DepthLog }
import ./rules/lengths { meters }

table Sheet | label: Str  | headings: Str {
  runs      | "Runs"      | "from_m,to_m,recovered_m,lost_m,recovery_percent,rqd_percent,fractures,fractures_per_m"
  layers    | "Layers"    | "from_m,to_m,rock"
  fractures | "Fractures" | "depth_m,stained"
  zones     | "Zones"     | "from_m,to_m,fractures,stained"
}

fn rows_of(log: DepthLog, sheet: Sheet) -> List<List<Text>> {
  match sheet {
    :runs => log.runs.map(run => [
      meters(run.depths.from),
      meters(run.depths.to),
      meters(run.recovered),
      meters(run.lost),
      "{run.recovery()}",
      "{run.rqd()}",
      "{run.fractures}",
      run.fractures_per_meter()?.to_fixed(1) else "",
    ])
    :layers => log.layers.map(it => [meters(it.depths.from), meters(it.depths.to), it.fill.label()])
    :fractures =>
      log.fractures.map(it => [meters(it.depth), if it.is_stained { "yes" } else { "no" }])
    :zones => log.zones.map(it => [
      meters(it.depths.from),
      meters(it.depths.to),
      "{it.fractures}",
      "{it.stained}",
    ])
  }
}

// A sheet has no room for the caution that the chart carries, so the file's name has it.
fn download(text: Str, ending: Str) {
  draft = if logbook.caution is none { "" } else { " draft" }
  Files.download(File([text], "{logbook.name}{draft} {ending}"))
}

fn download_sheet(sheet: Sheet) {
  var writer = csv.Writer.for_programs(',')
  for row in rows_of(logbook.log, sheet) { writer.write_row(row) }
  download("{sheet.headings}\r\n{writer.take_text()}", "{sheet.name}.csv")
}

fn download_chart() {
  chart = document.get_element_by_id("chart") else panic("the chart is always on the page")
  download(XMLSerializer().serialize_to_string(chart), "log.svg")
}

pub view ExportMenu() {
  <Menu class="ghost" aria-label="Export" disabled={logbook.log.runs.is_empty()}>
    view label() {
      <Icon name={icons.download}/><span class="wide-only">"Export"</span>
    }
    <MenuItem on.click={download_chart()}>"The log as a picture (SVG)"</MenuItem>
    <MenuItem on.click={Window.print()}>"Print a report"</MenuItem>
    <hr/>
    for sheet in Sheet.all {
      <MenuItem on.click={download_sheet(sheet)}>"{sheet.label} (CSV)"</MenuItem>
    }
  </Menu>
}
