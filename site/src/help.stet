// A short primer on timing charts and studio shots, and the shortcuts that work on this screen.
import widgets/dialog { Dialog }
import widgets/shortcuts
import ./chart { Chart }
import ./figures { TickLine }
import ./keys

pub view Help(on.close) {
  <Dialog aria-label="Help" on.close={on.close()}>
    <div class="stack">
      <h2 tabindex="-1" autofocus>"Reading a timing chart"</h2>
      <p>
        "A key animator draws the key poses, A and B. "
        <i>"Nakawari"</i>
        " is the job of drawing the ones "
        "between. Each tick is one drawing, and shows how far it has moved."
      </p>
      <div class="paper light samples">
        <Sample ticks={[6, 13, 25, 50]} caption="Speeds up"/>
        <Sample ticks={[20, 40, 60, 80]} caption="Even"/>
        <Sample ticks={[50, 75, 87, 94]} caption="Slows down"/>
      </div>
      <p>
        "A second has 24 frames, and a drawing's hold is how many of them it fills. "
        "The arrow keys move a tick by 1%, or by 5% with Shift."
      </p>
      <h3>"Studio shots"</h3>
      <p>
        "A senior can time a shot under “Set a shot”, and hand it out with “Copy link”. "
        "Opening the link adds the shot to the end of your list, in this browser. "
        "Rebuild it like any other, though it doesn't count among the set shots. "
        "“Remove this shot” drops it and its chart, and erasing the logbook keeps it."
      </p>
      <p>
        "Changing a draft's frames stretches or squeezes the holds that you've set in proportion, "
        "as nearly as whole frames allow, and moves no tick."
      </p>
      <shortcuts.Sheet commands={keys.commands}/>
      <button on.click={on.close()}>"Close"</button>
    </div>
  </Dialog>
}

view Sample(ticks: [Int], caption: Str) {
  <div><TickLine chart={Chart.written(ticks, List.filled(ticks.size + 2, 1))}/>{caption}</div>
}
