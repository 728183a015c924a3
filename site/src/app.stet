import icons
import widgets/dialog
import widgets/tabs
import widgets/tooltips { Tooltips }
import ./desk
import ./desk_screen { DeskScreen }
import ./draft_screen { DraftScreen }
import ./eye_screen { EyeScreen }
import ./help { Help }
import ./keys
import ./logbook { Logbook }
import ./navigation { Screen }
import ./saved
import ./tool_button { ToolButton }
import ./warnings { Warnings }

// Nothing on any screen erases the logbook or the desk, or removes a shot, unless the apprentice
// has said yes.
claim before saved.erase() { dialog.confirm returned true }
claim before desk.erase() { dialog.confirm returned true }
claim before desk.remove(_) { dialog.confirm returned true }

view Page() {
  <div class="app dark" on.keydown={keys.press(event)}>
    <Masthead/>
    <Warnings/>
    <main>
      <tabs.Panel id="screens">
        match navigation.screen {
          :desk => <DeskScreen/>
          :eye => <EyeScreen/>
          :logbook => <Logbook/>
          :draft => <DraftScreen/>
        }
      </tabs.Panel>
    </main>
    <dialog.ConfirmDialog/>
    <Tooltips/>
  </div>
}

view Masthead() {
  var shows_help = false

  <header class="masthead" id="masthead">
    <hgroup><h1>"Nakawari"</h1><p>"Spacing the in-between drawings"</p></hgroup>
    <tabs.Tabs
      id="screens"
      aria-label="Screens"
      items={Screen.all}
      selected={navigation.screen}
      on.select={navigation.go_to(value)}
    >
      view label(screen) { {screen.label} }
    </tabs.Tabs>
    <ToolButton label="Help" icon={icons.circle_question_mark} on.click={@shows_help = true}/>
  </header>
  if @shows_help { <Help on.close={@shows_help = false}/> }
}
