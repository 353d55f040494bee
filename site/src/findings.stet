// The zones and the runs, in words and figures.
import fields
import extra/data_table { column }
import ./bench
import ./inks
import ./logbook
import ./rules/lengths { meters }
import ./rules/quality { Figures, grade_of }
import ./rules/zones { Zone, least_fractures, widest_spacing }
import ./well/section { WellSection }

pub view Findings() {
  <div class="findings">
    for i, warning in logbook.log_warnings key i {
      <p class="caution alert warning">{warning.sentence()}</p>
    }
    <section>
      <h2>"Where water might enter"</h2>
      if logbook.log.zones.is_empty() {
        <p class="muted">
          "No broken zone so far. One takes {least_fractures} natural fractures, each within "
          "{widest_spacing} cm of the next, between marked blocks."
        </p>
      }
      <div class="zones">
        for rank, zone in logbook.log.zones key zone.positions.from {
          <ZoneCard rank={rank} zone={zone}/>
        }
      </div>
    </section>
    <section><h2>"Drilling runs"</h2><RunTable/></section>
    <WellSection/>
  </div>
}

view ZoneCard(rank: Int, zone: Zone) {
  <button class="zone plain" on.click={bench.show(zone.positions)}>
    <span class="rank">"{rank + 1}"</span>
    <strong>{zone.depths.in_meters()}</strong>
    <small>"{zone.fractures} fractures in {zone.depths.length()} cm, {zone.stained} stained"</small>
    if logbook.design is some(design) {
      <small class="screened">
        "{design.screened_in(logbook.log, zone)} of {zone.fractures} screened"
      </small>
    }
  </button>
}

data Row {
  number: Int,
  top: Int,
  length: Int,
  recovered: Int,
  lost: Int,
  recovery: Int,
  fractures: Int,
  per_meter: F64?,
  rqd: Int,
}

Row is fields.Fields

fn row_of(number: Int, run: Figures) -> Row {
  Row {
    number,
    top: run.depths.from,
    length: run.depths.length(),
    recovered: run.recovered,
    lost: run.lost,
    recovery: run.recovery(),
    fractures: run.fractures,
    per_meter: run.fractures_per_meter(),
    rqd: run.rqd(),
  }
}

view RunTable() {
  live columns = [
    column("number", "Run", width: 60),
    column("top", "Depth, m"),
    column("length", "Length", width: 88),
    column("recovered", "Recovered", width: 110),
    column("lost", "Lost", width: 70),
    column("fractures", "Fractures", width: 100),
    column("rqd", "RQD", width: 142),
  ]
  live rows = List.filled_by(logbook.log.runs.size, i => row_of(i + 1, logbook.log.runs[i]))
  live table = data_table.table(@rows, row => "{row.number}", @columns, is_paged: false)

  <data_table.Table
    table={@table}
    label="Drilling runs"
    empty="Mark two depth blocks to get a run."
  >
    view cell(row, field) { <Cell row={row} field={field}/> }
  </data_table.Table>
}

view Cell(row: Row, field: Str) {
  match field {
    "top" => "{meters(row.top)}–{meters(row.top + row.length)}"
    "length" => "{meters(row.length)}"
    "recovered" => <span>
      "{meters(row.recovered)} " <small class="aside">"{row.recovery}%"</small>
    </span>
    "lost" => <span class.danger={row.lost > 0}>{meters(row.lost)}</span>
    "fractures" => {
      "{row.fractures} "
      <small class="aside">
        if row.per_meter is some(rate) { "{rate.to_fixed(1)}/m" }
      </small>
    }
    "rqd" => {
      "{row.rqd}% "
      <small class="grade" style.border-color={inks.of_grade(grade_of(row.rqd))}>
        {grade_of(row.rqd).label}
      </small>
    }
    else => <span><span class="narrow-only">"Run "</span>"{row.number}"</span>
  }
}
