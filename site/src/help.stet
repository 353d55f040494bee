import widgets/dialog
import widgets/shortcuts
import ./keys
import ./rules/quality { sound_length }
import ./rules/well { pump_cover }
import ./rules/zones { least_fractures, widest_spacing }

pub view Help(on.close) {
  <dialog.Sheet side={:right} class="guide" aria-label="How to log a hole" on.close={on.close()}>
    <div class="row">
      <h2>"How to log a hole"</h2>
      <button class="end" on.click={on.close()}>"Close"</button>
    </div>
    <p>
      "Hard rock carries water in its fractures. The drill and the crew break the core too, so the job "
      "is to tell their breaks from those that were in the ground."
    </p>
    <ol>
      <li><b>"Mark the blocks. "</b>"The core between two of them is one drilling run."</li>
      <li><b>"Name the rock. "</b>"Compare it with the samples in the toolbar."</li>
      <li>
        <b>"Judge each break. "</b>
        "Those at the ends of rows and runs are done for you, and never count."
      </li>
      <li>
        <b>"Place the missing core. "</b>"Until you do, it's taken to be at the bottom of its run."
      </li>
      <li>
        <b>"Give the water level. "</b>
        "Well design then puts screen on the zones and the lost core that are deep enough, and places "
        "the seal and the pump."
      </li>
      <li>
        <b>"Choose the pump depth, if you like. "</b>
        "It has to be at least {pump_cover / 100} m under water, and above every screen. While it "
        "isn't, or is blank, the pump goes 1 m above the first screen."
      </li>
    </ol>
    <h3>"Reading the log"</h3>
    <ul>
      <li><b>"Recovery "</b>"is the share of a run that came up as core."</li>
      <li>
        <b>"RQD, "</b>
        "the Rock Quality Designation, is the share that's in sticks of {sound_length} cm or more, once "
        "the breaks that people made are fitted together. Poor rock is good news for a well."
      </li>
      <li>
        <b>"A broken zone "</b>
        "has {least_fractures} or more fractures, each within {widest_spacing} cm of the next. It's a place "
        "to try, and only a pumping test can tell what it yields."
      </li>
    </ul>
    <h3>"Keys"</h3>
    <p>"On the tray, the arrows move, Shift and the arrows drag, and Enter marks."</p>
    <shortcuts.Sheet commands={keys.commands}/>
  </dialog.Sheet>
}
