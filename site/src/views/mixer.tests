import test_tabs { BoundingBox, css }
import ../helpers { open_studio }

// The room after one box and before another, across the page or down it.
fn gap(first: BoundingBox, next: BoundingBox) -> F64 {
  max(next.x - first.x - first.width, next.y - first.y - first.height)
}

test "at least 12 px separate each of the mixer's controls from the next" with test_tabs {
  set_time_limit(120s)
  tab = open_studio(address: each("/?bowl=1", "/?set=1"))
  tab.type("Bucket A", "100")
  for width in [320, 390, 703, 704, 720, 760, 800, 835, 836, 1087, 1088, 1150, 1180, 1280, 1920] {
    tab.resize(width, 800)
    expect not tab.overflows_horizontally(css("html, .measure"))

    // A control's parts can spill out of its box, so it's the parts that are measured.
    [a, b, c] = ["a", "b", "c"].map(name => tab.bounding_boxes(css(".bucket-{name} > *")))
      else panic("there are three")
    expect a.all(part => b.all(next => gap(part, next) >= 12.0))
    expect b.all(part => c.all(next => gap(part, next) >= 12.0))
  }
}
