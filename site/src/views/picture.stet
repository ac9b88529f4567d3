// The page's only canvas. Every picture is one of these.
import browser
import ../art/subjects { Subject, paint }

// A picture with no label is left to the words beside it to describe.
pub view Picture(subject: Subject, width: Int, height: Int, label: Str = "") {
  var canvas: HTMLCanvasElement? = none

  task keep_painted {
    restart on subject, @canvas

    while @canvas is some(canvas) {
      paint(canvas, subject)

      // After a reset of its graphics, the browser restores the canvas blank.
      _ = await canvas.next_contextrestored()
    }
  }

  <canvas
    width={width}
    height={height}
    role="img"
    aria-label={label}
    aria-hidden={label.is_empty()}
    on.mount={@canvas = element}
  ></canvas>
}
