// Tells the apprentice about a broken link, and saved work that has been lost, or that would be.
import ./desk
import ./inbox
import ./saved
import ./trouble { Trouble }

pub view Warnings() {
  live troubles = saved.troubles + desk.drawer.troubles()
  live damage = @troubles.filter(trouble => trouble.is_damage())

  fn dismiss() {
    saved.set_damage_aside()
    desk.overwrite_damage()
  }

  if inbox.has_broken_link {
    <div class="alert warning" role="alert">
      <p>"This link doesn't hold a whole shot."</p>
      <button class="small" on.click={inbox.dismiss()}>"Dismiss"</button>
    </div>
  }
  if not @damage.is_empty() {
    <div class="alert warning" role="alert">
      <div>
        // Shots may share a title.
        for i, trouble in @damage key i { <p>{trouble.warning()}</p> }
      </div>
      <button class="small" on.click={dismiss()}>"Dismiss"</button>
    </div>
  }
  for i, unsaved in [Trouble.unsaved_shot, Trouble.unsaved_chart] key i {
    if @troubles.has(unsaved) {
      <div class="alert warning" role="alert"><p>{unsaved.warning()}</p></div>
    }
  }
}
