// The shots to choose from, each with a small picture.
import ./cels { Cel }
import ./desk
import ./saved
import ./stage { Stage }

pub view ShotList() {
  // Studio shots make the list too long to see at once.
  task reveal_open_shot {
    run while desk.all_shots.any(shot => shot.kind is :studio(_))
    restart on desk.shot_index

    Window.scroll_into_view("shot-{desk.shot_index + 1}")
  }

  <nav aria-label="Shots">
    for index, shot in desk.all_shots key index {
      <button
        id="shot-{index + 1}"
        class="plain"
        aria-label="Shot {index + 1}: {shot.title}"
        aria-pressed={index == desk.shot_index}
        on.click={desk.open_shot(index)}
      >
        <span class="picture" aria-hidden="true">
          <Stage scene={shot.scene} label={shot.title}>
            <Cel scene={shot.scene} distance={150 + index % 9 * 90} finish={:painted}/>
          </Stage>
        </span>
        <span class="name"><b>"{index + 1}"</b>" "<bdi>{shot.title}</bdi></span>
        // The surprises share a title, so the best score under it may be another's.
        if shot.kind is not :surprise(_, _) and saved.so_far.best_score(shot) is some(best) {
          <span class="best" class.passed={best == 100}>
            if best == 100 { "OK" } else { "{best}%" }
          </span>
        }
      </button>
    }
  </nav>
}
