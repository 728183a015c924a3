// Everything that can go wrong with saved work, and what the page says about it.
pub type Trouble =
  | unreadable_logbook
  | logbook_not_set_aside
  | lost_shot
  | unreadable_chart(title: Text)
  | unsaved_shot
  | unsaved_chart

// Damage can be dismissed. Work that's unsaved is reported until it has been saved.
pub fn Trouble.is_damage(self) -> Bool { self is not :unsaved_shot | :unsaved_chart }

pub fn Trouble.warning(self) -> Text {
  match self {
    :unreadable_logbook => "The saved logbook couldn't be read, so it starts empty."
    :logbook_not_set_aside =>
      "Its text couldn't be set aside, so it stays where it is. This browser's storage may be full."
    :lost_shot => "A saved studio shot couldn't be read. Open its link again to get it back."
    :unreadable_chart(title) => "A saved chart couldn't be read, so “{title}” starts afresh."
    :unsaved_shot => "This browser couldn't save a studio shot, so a reload would lose it."
    :unsaved_chart => "This browser couldn't save a chart, so a reload would lose its changes."
  }
}
