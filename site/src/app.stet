import widgets/tabs
import widgets/tooltips { Tooltips }
import ./desk_screen { DeskScreen }
import ./eye_screen { EyeScreen }
import ./logbook { Logbook }
import ./navigation { Screen }

view Page() {
  <div class="app dark">
    <Masthead/>
    <main>
      <tabs.Panel id="screens">
        match navigation.screen {
          :desk => <DeskScreen/>
          :eye => <EyeScreen/>
          :logbook => <Logbook/>
        }
      </tabs.Panel>
    </main>
    <Tooltips/>
  </div>
}

view Masthead() {
  <header class="masthead" id="masthead">
    <hgroup><h1>"Nakawari"</h1><p>"Spacing the in-between drawings"</p></hgroup>
    <tabs.Tabs
      id="screens"
      aria-label="Screens"
      items={Screen.all}
      selected={navigation.screen}
      on.select={navigation.go_to(value)}
    >
      view label(screen) { {screen.label} }
    </tabs.Tabs>
  </header>
}
