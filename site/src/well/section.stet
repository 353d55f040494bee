// The well that follows from the log, in words and as a drawing.
import ../logbook
import ./entries { Entries }

pub view WellSection() {
  <section class="well-design" aria-label="Well design">
    <h2>"Well design"</h2>
    <Entries key={logbook.open_id}/>
  </section>
}
