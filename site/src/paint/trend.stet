// Paints the record's chart of the two times before giving up, survey by survey.
import browser
import ../chart { Chart }
import ../point { Point }
import ../record { Line }
import ../route { Ground }
import ./brush { Pen, fill, stroke, trace, trace_circle }
import ./color { sunlight }
import ./timeline

pub fn paint(canvas: HTMLCanvasElement, lines: [Line]) {
  times = Ground.all.flat_map(ground => lines.filter_map(line => line.on(ground).giving_up_ms))
  layout = chart.fitting(times, lines.size, F64(canvas.client_width))
  pen = timeline.begin(canvas, layout) else return
  paint_numbers(pen, layout)
  for ground in Ground.all { paint_times(pen, layout, lines, ground) }
}

fn paint_numbers(pen: Pen, layout: Chart) {
  pen.text_align = :center
  pen.fill_style = sunlight.css(alpha: 0.7)
  for number in layout.numbers() {
    half = pen.measure_text("{number}").width / 2.0
    x = min(layout.point_at(number - 1, 0).x, layout.width - half)
    pen.fill_text("{number}", x, chart.floor + 20.0)
  }
}

// Rich ground has discs, and sparse ground has smaller diamonds. So they aren't told apart by color
// alone, and both show where the times are equal. A survey with no time leaves a gap.
fn paint_times(pen: Pen, layout: Chart, lines: [Line], ground: Ground) {
  style = color.of_ground(ground)
  radius = (layout.bar_width() * 0.45).clamp(2.0, 6.0)
  points = List.filled_by(
    lines.size,
    i => lines[i].on(ground).giving_up_ms.map(ms => layout.point_at(i, ms)),
  )
  for i in 1..points.size {
    (some(from), some(to)) = (points[i - 1], points[i]) else continue
    trace(pen, [from, to])
    stroke(pen, style.css(alpha: 0.45), radius / 2.5)
  }

  for point in points {
    middle = point else continue
    if ground == :rich {
      trace_circle(pen, middle, radius)
    } else {
      (across, down) = (Point { x: radius * 0.9 }, Point { y: radius * 0.9 })
      trace(pen, [middle - across, middle - down, middle + across, middle + down])
    }

    fill(pen, style.css())
  }
}
