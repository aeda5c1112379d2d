// One of the map's canvases, which keeps itself painted.
import browser
import ../grid { columns, rows }
import ../paint/pen { Pen, fresh_pen }

// When the browser resets its graphics, it gives each canvas back blank. So every layer is
// repainted when this changes.
var canvases_restored = 0

// It's wiped and painted again whenever `shows` changes, so that has to cover all that `paint`
// depends on.
pub view Layer<T: Copy + Equal>(
  id: Literal,
  shows: T,
  paint: later nonblocking fn(Pen),
  pixels_per_cell: Size = 20,
  ...canvas,
) {
  task repaint {
    restart on shows, @canvases_restored

    await next_draw()
    surface = document.element("#{id}").as<HTMLCanvasElement>() else panic("a layer is a canvas")
    paint(fresh_pen(surface) else return)
  }

  <canvas
    id={id}
    width={columns * pixels_per_cell}
    height={rows * pixels_per_cell}
    on.mount={element.on_contextrestored(_ => @canvases_restored += 1)}
    ...
  ></canvas>
}
