import browser
import ../art/shots { Shot, paint }

// Paints a canvas now, and again each time that the browser restores it, blank, after a reset of
// its graphics. It goes on until the caller's task is stopped.
pub fn keep_painted(canvas: HTMLCanvasElement, repaint: fn()) {
  loop {
    repaint()
    _ = await canvas.next_contextrestored()
  }
}

// A canvas that shows a shot, and is painted again whenever that changes. One with no label is left
// to its caption to describe.
pub view Picture(shot: Shot, width: Int, height: Int, label: Str) {
  var canvas: HTMLCanvasElement? = none

  task repaint {
    restart on shot, @canvas

    if @canvas is some(canvas) { await keep_painted(canvas, () => paint(canvas, shot)) }
  }

  <canvas
    width={width}
    height={height}
    role="img"
    aria-label={label}
    aria-hidden={label.is_empty()}
    on.mount={@canvas = element}
  ></canvas>
}
