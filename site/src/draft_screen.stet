// The screen where a senior times a shot, and gets its link.
import ./draft
import ./graph { Graph }
import ./handout { Handout }
import ./hold_editor { HoldEditor }
import ./shots { Scene }
import ./tick_editor { TickEditor }
import ./timing { least_frames, most_frames, most_in_betweens }
import ./viewer { DraftViewer }

pub view DraftScreen() {
  <div class="draft">
    <Details/>
    <div class="paper light sheet">
      <DraftViewer/>
      <TickEditor bench={draft.bench}/>
      <HoldEditor bench={draft.bench}/>
    </div>
    <div class="outcome"><Handout/><Graph bench={draft.bench}/></div>
  </div>
}

view Details() {
  <div class="details">
    <h2>"Time a studio shot"</h2>
    <label>
      "Title"
      <input dir="auto" autocomplete="off" value={draft.title} on.input={draft.set_title(value)}/>
    </label>
    <label>
      "Hint"
      <textarea dir="auto" rows="2" value={draft.hint} on.input={draft.set_hint(value)}></textarea>
    </label>
    <label>
      "Scene"
      <select value={draft.scene} on.change={draft.set_scene(value)}>
        for scene in Scene.all {
          <option value={scene.name}>{scene.label}</option>
        }
      </select>
    </label>
    <div class="size">
      <Count
        label="Frames"
        count={draft.frames}
        least={least_frames}
        most={most_frames}
        on.choose={draft.set_frames(value)}
      />
      <Count
        label="In-betweens"
        count={draft.in_betweens}
        least={1}
        most={most_in_betweens}
        on.choose={draft.set_in_betweens(value)}
      />
    </div>
  </div>
}

view Count(label: Str, count: Int, least: Int, most: Int, on.choose: Int) {
  <label>
    {label}
    <select value={count} on.change={on.choose(value)}>
      for choice in least..=most {
        <option value="{choice}">"{choice}"</option>
      }
    </select>
  </label>
}
