// Opens the studio shot that's in the page's address.
import router
import ./desk
import ./link
import ./navigation

pub var has_broken_link = false

task follow_link {
  restart on router.fragment()

  code = router.fragment()
  if code.is_empty() { return }

  // A link acts once, so neither a reload nor Back may find it in the address again.
  router.replace(Href.on_this_site(router.url.cut('#').0) else "/")
  shot = link.shot_in(code)
  @has_broken_link = shot is none
  if shot is some(whole) {
    navigation.go_to(:desk)
    desk.receive(whole)
  } else {
    Window.scroll_into_view("masthead")
  }
}

pub fn dismiss() { @has_broken_link = false }
