// Which screen is showing.
pub table Screen | label: Str {
  desk           | "Rebuild a shot"
  eye            | "Train your eye"
  logbook        | "Logbook"
  draft          | "Set a shot"
}

pub var screen = Screen.desk

pub fn go_to(chosen: Screen) {
  @screen = chosen
  Window.scroll_into_view("masthead")
}
