// A pen seen from above, with its fish circling.
import time { Date }
import ./figures
import ./stock { Stock }

const fish_per_shape = 1000
const max_shapes = 120

const fish_shape = "M5.2 0C3.2-2.3-1-2.3-3.2-.4L-5.4-1.9-4.8 0-5.4 1.9-3.2.4C-1 2.3 3.2 2.3 5.2 0Z"

pub view PenPicture(stock: Stock, day: Date) {
  live shapes = min(stock.count.ceil_div(fish_per_shape), max_shapes)

  <span class="pen-picture" class.held={stock.is_held_on(day)} class.vacant={stock.is_empty()}>
    <svg viewBox="-50 -50 100 100" aria-hidden="true">
      for index in 0..@shapes {
        <path d={fish_shape} transform={placement(index, @shapes)}/>
      }
    </svg>
  </span>
}

// Turning by the golden angle spreads any number of fish evenly round a ring.
fn placement(index: Int, shapes: Int) -> Text {
  share = (F64(index) + 0.5) / F64(shapes)
  radius = (130.0 + share * 1750.0).sqrt()
  scale = min(1.15, (58.0 / F64(shapes)).sqrt())
  angle = F64(index) * 137.508
  "rotate({angle.to_fixed(1)}) translate(0 -{radius.to_fixed(1)}) scale({scale.to_fixed(2)})"
}

// The picture with its figures. It's all spans, so that it can go in a button.
pub view PenCard(title: Str, stock: Stock, day: Date) {
  <span class="pen-card">
    <PenPicture stock={stock} day={day}/>
    <strong>{title}</strong>
    if stock.is_empty() {
      <span>"Empty"</span>
    } else {
      <span>"{stock.count.with_commas()} at {figures.average_weight(stock)}"</span>
      <span class="hold-status" class.held={stock.is_held_on(day)}>
        {figures.hold_status(stock, day)}
      </span>
    }
  </span>
}
