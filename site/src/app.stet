import widgets/tooltips { Tooltips }
import ./desk_screen { DeskScreen }

view Page() {
  <div class="app dark">
    <header class="masthead">
      <hgroup><h1>"Nakawari"</h1><p>"Spacing the in-between drawings"</p></hgroup>
    </header>
    <main><DeskScreen/></main>
    <Tooltips/>
  </div>
}
