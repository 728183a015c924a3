// The screen where an apprentice watches a shot and rebuilds its chart.
import widgets/dialog
import ./desk
import ./graph { Graph }
import ./hold_editor { HoldEditor }
import ./notes { Notes }
import ./shot_list { ShotList }
import ./shots { Shot }
import ./tick_editor { TickEditor }
import ./viewer { Viewer }

pub view DeskScreen() {
  <div class="desk">
    <ShotList/>
    <div class="paper light sheet">
      <Viewer/>
      // This takes the focus out of the editors when a link or another tab opens a different shot.
      <Editors key={desk.open_name}/>
    </div>
    <Brief/>
    <div class="notes"><Notes/><Graph bench={desk.bench}/></div>
  </div>
}

view Editors() {
  <TickEditor bench={desk.bench}/>
  <HoldEditor bench={desk.bench}/>
}

view Brief() {
  live original = desk.shot.original

  <header class="brief">
    <p class="eyebrow">"{@original.frames()} frames · {@original.drawings() - 2} in-betweens"</p>
    <h2 dir="auto">{desk.shot.title}</h2>
    <p class="muted" dir="auto">{desk.shot.hint}</p>
    if desk.shot.kind is :studio(_) {
      <button class="small" on.click={remove(desk.shot)}>"Remove this shot"</button>
    }
  </header>
}

action remove(shot: Shot) {
  skip if running

  if await dialog.confirm(
    "Remove “{shot.title}”?",
    detail: "The shot and your chart for it will be dropped. Its takes stay in the logbook.",
    accept: "Remove",
    is_destructive: true,
  ) {
    desk.remove(shot)
    Window.focus("shot-1")
  }
}
