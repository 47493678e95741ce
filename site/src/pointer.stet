// Steering by a click or a drag on the chart.
import ./helm
import ./paint { chart_height, chart_width, sky_height }

var is_dragging = false

pub fn press(event: PointerEvent) {
  @is_dragging = event.button == 0
  drag(event)
}

pub fn drag(event: PointerEvent) {
  if @is_dragging { steer(event) }
}

pub fn release() { @is_dragging = false }

// Pointing at the sky only rows the boat. Pointing into the water moves the sight there too.
fn steer(event: PointerEvent) {
  helm.row_to((event.x / event.width * chart_width).round().to_int_clamped())
  depth = event.y / event.height * chart_height - sky_height
  if depth > 1.0 {
    helm.move_sight(10 * (depth * 10.0).round().to_int_clamped())
  }
}
