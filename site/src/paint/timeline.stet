// Paints the chart of search times.
import browser
import ../chart { Chart, Stretch }
import ../findings { Visit }
import ../point { Point }
import ./brush { Pen, stroke, trace }
import ./color { shadow, sunlight }

pub fn paint(canvas: HTMLCanvasElement, visits: [Visit]) {
  layout = Chart(visits, F64(canvas.client_width))
  pen = begin(canvas, layout) else return
  for visit in visits { paint_bar(pen, layout, visit) }
  for stretch in chart.stretches(visits) { paint_stretch(pen, layout, stretch) }
  for visit in visits { paint_sign(pen, layout, visit) }
}

// Sizes a chart's canvas, and paints its scale.
pub fn begin(canvas: HTMLCanvasElement, layout: Chart) -> Pen? {
  sharpness = window.device_pixel_ratio
  pen = try brush.prepare(
    canvas,
    (layout.width * sharpness).to_int_clamped(1, 8000),
    (chart.height * sharpness).to_int_clamped(1, 2000),
    layout.width,
  )
  pen.font = "13px system-ui, sans-serif"
  paint_scale(pen, layout)
  pen
}

fn paint_scale(pen: Pen, layout: Chart) {
  pen.text_align = :right
  pen.fill_style = sunlight.css(alpha: 0.7)
  for seconds in [0, layout.top_seconds / 2, layout.top_seconds] {
    y = layout.y_of(seconds * 1000)
    trace(pen, [Point { x: chart.left, y }, Point { x: layout.width, y }])
    stroke(pen, sunlight.css(alpha: 0.15), 1.0)
    pen.fill_text("{seconds} s", chart.left - 6.0, y + 4.0)
  }
}

// A patch that held something is dimmer, since the point is how long the empty ones got.
fn paint_bar(pen: Pen, layout: Chart, visit: Visit) {
  (tip, width) = (layout.tip_of(visit), layout.bar_width() * 0.8)
  pen.fill_style =
    color.of_ground(visit.ground()).css(alpha: if visit.patch.target is none { 1.0 } else { 0.35 })
  pen.fill_rect(tip.x - width / 2.0, tip.y, width, chart.floor - tip.y)
}

fn paint_sign(pen: Pen, layout: Chart, visit: Visit) {
  radius = (layout.bar_width() * 0.5).clamp(3.0, 4.5)
  if visit.outcome == :found { brush.paint_find(pen, layout.tip_of(visit), radius) }
  if visit.outcome.is_miss() { brush.paint_miss(pen, layout.tip_of(visit), radius + 2.0) }
}

fn paint_stretch(pen: Pen, layout: Chart, stretch: Stretch) {
  (from, to) = (layout.x_of(stretch.first), layout.x_of(stretch.end))
  if stretch.giving_up_ms is some(ms) {
    trace(pen, [Point { x: from, y: layout.y_of(ms) }, Point { x: to, y: layout.y_of(ms) }])
    stroke(pen, shadow.css(), 5.0)
    stroke(pen, sunlight.css(), 2.5)
  }

  // Where a name doesn't fit, its last word may.
  title = stretch.shore.title
  name = [title, title.cut_last(' ').1 else title].first_where(
    words => pen.measure_text(words).width < to - from + 8.0
  ) else return
  pen.text_align = :center
  pen.fill_style = color.of_ground(stretch.shore.ground).css()
  pen.fill_text(name, (from + to) / 2.0, chart.floor + 20.0)
}
