// Everything that a picture can be of. A new kind of picture is a new case here.
import browser
import ../rules/props { Prop }
import ../rules/story { Scene }
import ./figures { Figure, draw_figure }
import ./loads { draw_load }
import ./pen { Pen }
import ./point { Point }
import ./shots { Shot, paint_shot }
import ./tent { draw_bulb }

pub type Subject =
  // A view of the tent.
  | shot(Shot)
  // What he carries in a scene, for its ticket.
  | thumbnail(Scene)
  // A prop by itself.
  | portrait(Prop)

pub fn paint(canvas: HTMLCanvasElement, subject: Subject) {
  match subject {
    :shot(shot) => paint_shot(canvas, shot)
    :thumbnail(scene) => paint_thumbnail(canvas, scene)
    :portrait(prop) => paint_portrait(canvas, prop)
  }
}

fn paint_thumbnail(canvas: HTMLCanvasElement, scene: Scene) {
  pen = Pen.on(canvas, Point(0, -62), 110.0 + F64(scene.page).powi(2) * 5.0) else return
  if scene == :bulb {
    pen.at(Point(0, -66), () => draw_bulb(pen, "#fff36b"), tilt: 3.14, size: 2.0)
  }

  pen.at(Point(0, if scene.page == 2 { -28.0 } else { 0.0 }), () => draw_load(pen, scene))
}

fn paint_portrait(canvas: HTMLCanvasElement, prop: Prop) {
  pen = Pen.on(canvas, Point(0, -53), 118) else return
  draw_figure(pen, Figure { prop })
}
