// The well that follows from the log, in words and as a drawing.
import ../logbook
import ../rules/design { Design }
import ../rules/lengths { meters }
import ../rules/screens { Screening }
import ../rules/well { Well, pump_cover }
import ./entries { Entries }
import ./picture { Picture }

pub view WellSection() {
  <section class="well-design" class.undesigned={logbook.design is none} aria-label="Well design">
    <h2>"Well design"</h2>
    <Entries key={logbook.open_id}/>
    if logbook.design is some(design) { <Given water_level={design.water_level}/> }
    <div class="notes" role="status">
      if logbook.design is some(design) { <Notes design={design}/> } else { <Missing/> }
    </div>
    if logbook.design is some(design) and design.well is some(well) {
      <div class="well">
        <Picture
          name={logbook.name}
          well={well}
          water_level={design.water_level}
          zones={logbook.log.zones}
          warnings={logbook.design_warnings}
        />
        <Parts well={well}/>
      </div>
    }
  </section>
}

// On paper, this takes the place of the fields.
view Given(water_level: Int) {
  <p class="given">
    "Water level: {meters(water_level)} m. Screen on hand: "
    if logbook.hole.screen_on_hand is some(lengths) { "{lengths} m." } else { "no limit." }
    if logbook.hole.pump_depth is some(depth) { " Pump depth asked for: {meters(depth)} m." }
  </p>
}

view Missing() {
  if logbook.log.runs.is_empty() {
    <p class="muted">"A design needs a log. Mark two depth blocks."</p>
  }
  if logbook.hole.water_level is none {
    <p class="muted">"A design needs a water level. Give one above."</p>
  }
}

view Notes(design: Design) {
  for i, warning in logbook.design_warnings key i {
    <p class="alert warning">{warning.sentence()}</p>
  }
  if design.well is some(well) {
    if design.unsafe_pump is some(unsafe) {
      <p class="alert warning">
        "The pump can't go at {meters(unsafe.asked)} m, so it's at {meters(well.pump)} m. To be "
        "{pump_cover / 100} m under water and above every screen, it needs a depth from "
        "{meters(unsafe.shallowest)} to {meters(unsafe.deepest)} m."
      </p>
    }
    order = well.order()
    <p class="verdict">
      "Order {order.screen / 100} m of screen and {order.plain / 100} m of plain casing."
    </p>
    if design.drill_on_to is some(depth) { <p>"Drill on to {meters(depth)} m."</p> }
  } else {
    <p class="verdict">"No well: there's nowhere to put a screen."</p>
  }
  if left_out(design.screening) is some(words) { <p>{words}</p> }
}

fn left_out(screening: Screening) -> Text? {
  counts = [
    (screening.too_shallow, "too shallow"),
    (screening.lacking_screen, "for lack of screen"),
  ]
  words = counts.filter(it => it.0 > 0).map(((count, why)) => "{count} m {why}")
  if words.is_empty() { none } else { "Left out: {words.join(", ")}." }
}

view Parts(well: Well) {
  <ol class="parts" aria-label="Parts of the well">
    for number, group in well.listing() key number {
      for i, item in group key i {
        <li class.first={number > 0 and i == 0}>
          "{item.label()} "
          <span class="number">
            match item {
              :part(it) => "{it.depths.in_meters()}"
              :pump(depth) => "{meters(depth)} m"
            }
          </span>
        </li>
      }
    }
  </ol>
}
