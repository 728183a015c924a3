// The screen where an apprentice watches a shot and rebuilds its chart.
import ./desk
import ./graph { Graph }
import ./hold_editor { HoldEditor }
import ./notes { Notes }
import ./shot_list { ShotList }
import ./tick_editor { TickEditor }
import ./viewer { Viewer }

pub view DeskScreen() {
  <div class="desk">
    <ShotList/>
    <div class="paper light sheet">
      <Viewer/>
      // The editors start over for each shot, so that a drag can't carry over to another.
      <TickEditor key={desk.open_name}/>
      <HoldEditor key={desk.open_name}/>
    </div>
    <Brief/>
    <div class="notes"><Notes/><Graph/></div>
  </div>
}

view Brief() {
  live original = desk.shot.original

  <header class="brief">
    <p class="eyebrow">"{@original.frames()} frames · {@original.drawings() - 2} in-betweens"</p>
    <h2>{desk.shot.title}</h2>
    <p class="muted">{desk.shot.brief}</p>
  </header>
}
