// The row of six pages along the top: how the drawn ones went, and what the rest will need.
import browser
import ../art/loads { draw_load }
import ../art/pen { Pen }
import ../art/point { Point }
import ../art/tent { draw_bulb }
import ../projector
import ../rules/advice { forecast }
import ../rules/comic { Page }
import ../rules/rescue { Stumble }
import ../rules/story { Scene }
import ../script { lines }
import ../studio
import ./chips { ForceIcon }

pub view Program() {
  // While the newest page's film plays, the program mustn't give away how it ends.
  live is_suspense = projector.time is not none and studio.reading == studio.comic.pages.size - 1
  live known = studio.comic.pages[..studio.comic.pages.size - Int(@is_suspense)]
  live next = if @is_suspense { studio.open_page?.setup } else { studio.setup }

  <nav aria-label="The pages">
    <ol>
      for index, page in @known key index { <li><DrawnTicket page={page} index={index}/></li> }
      for i, (scene, stumble) in @next.map(forecast) else [] key scene {
        <li><ComingTicket scene={scene} stumble={stumble} is_next={i == 0}/></li>
      }
    </ol>
  </nav>
}

view DrawnTicket(page: Page, index: Int) {
  scene = page.setup.scene
  result = if page.is_saved() { "Saved by {page.accident.links.size}" } else { "In the net" }

  <button
    class="plain ticket"
    class.saved={page.is_saved()}
    aria-label="Page {scene.page}, {lines(scene).title}: {result}"
    aria-current={studio.reading == index}
    on.click={studio.turn_to(index)}
  >
    <Thumbnail scene={scene}/>
    <strong>"Page {scene.page}"</strong>
    <small>{result}</small>
  </button>
}

view ComingTicket(scene: Scene, stumble: Stumble, is_next: Bool) {
  start = stumble.start
  needs = "a {start.force.name} from spot {start.from}, a fall at spot {stumble.falls_at}, and {stumble.need} props"

  <button
    class="plain ticket coming"
    aria-label="Page {scene.page}, {lines(scene).title}: {needs}"
    data-tip="{lines(scene).title}: {needs}"
    aria-current={is_next and studio.is_planning}
    aria-disabled={not is_next}
    on.click={if is_next { studio.turn_to(scene.page - 1) }}
  >
    <Thumbnail scene={scene}/>
    <strong>"{stumble.need} props"</strong>
    <small><ForceIcon force={start.force}/>" {start.from} → {stumble.falls_at}"</small>
  </button>
}

fn paint_thumbnail(canvas: HTMLCanvasElement, scene: Scene) {
  pen = Pen.on(canvas, Point(0, -62), 110.0 + F64(scene.page).powi(2) * 5.0) else return
  if scene == :bulb {
    pen.at(Point(0, -66), () => draw_bulb(pen, "#fff36b"), tilt: 3.14, size: 2.0)
  }

  pen.at(Point(0, if scene.page == 2 { -28.0 } else { 0.0 }), () => draw_load(pen, scene))
}

view Thumbnail(scene: Scene) {
  <canvas
    key={scene}
    width="128"
    height="112"
    aria-hidden="true"
    on.mount={paint_thumbnail(element, scene)}
  ></canvas>
}
