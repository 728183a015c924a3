// The screen that shows an apprentice their habits, and every chart that they've handed in.
import fields
import extra/data_table { column }
import widgets/dialog
import ./desk
import ./eye
import ./quality { Quality }
import ./saved
import ./shots { reel }
import ./staircase { top_level }

data Entry { number: Int, shot: Text, score: Int, notes: Text }
Entry is fields.Fields

pub view Logbook() {
  live takes = saved.so_far.takes
  live entries = List.filled_by(@takes.size, i => Entry {
    number: i + 1,
    shot: @takes[i].shot,
    score: @takes[i].score,
    notes: @takes[i].summary(),
  })

  <div class="logbook">
    <header>
      <h2>"{saved.so_far.shots_passed()} of {reel.size} set shots passed"</h2>
      <button class="ghost" on.click={erase()}>"Erase the logbook"</button>
    </header>
    <div class="habits">
      for quality in Quality.all { <Habit quality={quality}/> }
    </div>
    <Entries entries={@entries}/>
  </div>
}

action erase() {
  skip if running

  detail = "Your scores will be forgotten, your eye's levels will start again, and every chart on the desk will be cleared. Studio shots stay in the list for the next apprentice, without their charts or scores."
  if await dialog.confirm(
    "Erase the logbook?",
    detail: detail,
    accept: "Erase",
    is_destructive: true,
  ) {
    saved.erase()
    desk.erase()
    eye.restart_round()
  }
}

view Habit(quality: Quality) {
  live level = saved.so_far.staircase(quality).level

  <section class="paper light">
    <h3>{quality.title}</h3>
    <div class="stairs" aria-hidden="true">
      for step in 1..=top_level {
        <i class.reached={step <= @level} style.height="{100 * step / top_level}%"></i>
      }
    </div>
    <p class="level">"Your eye is at level {@level} of {top_level}."</p>
    <p class="found">
      "{quality.mistake} in {saved.so_far.times_found(quality)} of {saved.so_far.takes.size.with_noun("chart", "charts")}."
    </p>
    <button on.click={eye.train(quality)}>"Train for {quality.name}"</button>
  </section>
}

view Entries(entries: List<Entry>) {
  live columns = [
    column("number", "Take"),
    column("shot", "Shot"),
    column("notes", "Checker's notes"),
    column("score", "Score", numeric: true),
  ]
  live table =
    data_table.table(entries, entry => "{entry.number}", @columns, default_sort: "-number")

  <data_table.Table
    table={@table}
    label="Charts handed in"
    empty="Hand in a chart, and it will be listed here."
  >
    view cell(entry, field) {
      if field == "score" { "{entry.score}%" } else { "{@table.cell_text(entry, field)}" }
    }
  </data_table.Table>
  if entries.size > 10 { <data_table.Footer table={@table}/> }
}
