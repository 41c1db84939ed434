// The size of a canvas in CSS pixels, which follows the layout.
import browser
import ../paint/brush
import ../scene/vector { Spot }

pub helper watched() {
  pub var size = Spot { x: 0.0, y: 0.0 }

  pub fn watch(canvas: HTMLCanvasElement) {
    ResizeObserver(_ => @size = brush.size_of(canvas)).observe(canvas)
  }
}
