// Tells the apprentice about a broken link, and saved work that has been lost, or that would be.
import ./desk
import ./inbox
import ./saved

pub view Warnings() {
  fn dismiss() {
    saved.give_up_unreadable()
    desk.give_up_unreadable()
  }

  if inbox.has_broken_link {
    <div class="alert warning" role="alert">
      <p>"This link doesn't hold a whole shot."</p>
      <button class="small" on.click={inbox.dismiss()}>"Dismiss"</button>
    </div>
  }
  if saved.is_unreadable or desk.has_lost_shot or not desk.unreadable_titles.is_empty() {
    <div class="alert warning" role="alert">
      <div>
        if saved.is_unreadable {
          <p>"The saved logbook couldn't be read, so it starts empty."</p>
        }
        if saved.is_stuck {
          <p>
            "Its text couldn't be set aside, so it stays where it is. This browser's storage may be full."
          </p>
        }
        if desk.has_lost_shot {
          <p>"A saved studio shot couldn't be read. Open its link again to get it back."</p>
        }
        // Shots may share a title.
        for i, title in desk.unreadable_titles key i {
          <p>"A saved chart couldn't be read, so “{title}” starts afresh."</p>
        }
      </div>
      <button class="small" on.click={dismiss()}>"Dismiss"</button>
    </div>
  }
  if desk.has_unsaved_shot {
    <div class="alert warning" role="alert">
      <p>"This browser couldn't save a studio shot, so a reload would lose it."</p>
    </div>
  }
  if desk.has_unsaved {
    <div class="alert warning" role="alert">
      <p>"This browser couldn't save a chart, so a reload would lose its changes."</p>
    </div>
  }
}
