// Tells a finger's tap or drag from a scroll, which must never change a mix or a game. That takes
// three parts: `Table` for a page that's still coasting, `Slider`, and `tracer` for the hidden map.
// The chart needs only the first, since a finger in its triangle never scrolls (see style.css).
import browser
import ../rules/blend { Share }
import ./triangle

// Whether the latest finger landed on a page that was still coasting from a swipe. It came to stop
// the page or to swipe again, so it's no tap.
var has_caught_scroll = false

// A browser lets no page cancel such a touch. It says the same of one that lands outside every
// listener, as a tap just beside a slider could, so this has to hold the whole table.
pub view Table(children: view(), on.caught_scroll) {
  fn land(touch_start: EventHandle) {
    @has_caught_scroll = browser.event_of(touch_start)?.cancelable == false
    if @has_caught_scroll { on.caught_scroll() }
  }

  <main on.touchstart={land(event.handle)}>children()</main>
}

// The browser moves a slider as soon as a finger lands, though that may be the start of a scroll.
// So a slider is in one of these states, which says whether to believe it.
type Slide =
  // A mouse, a key or a finger that's dragging sideways. Each new share counts at once.
  | believing
  // A finger has landed, or is scrolling the page. No new share counts.
  | doubting
  // The same, but the browser has given the share under the finger, which counts if it's a tap.
  | holding(Share)
  // That finger has stirred without scrolling, so new shares count, and it may yet be a tap.
  | stirring(Share)

// What the browser's events say of a finger.
type Sign = may_scroll | is_not_scrolling | is_no_tap | has_gone

fn Slide.after(self, sign: Sign) -> Slide {
  match (self, sign) {
    (:believing, :may_scroll) => :doubting
    (:stirring(share), :may_scroll) => :holding(share)
    (:doubting, :is_not_scrolling) => :believing
    (:holding(share), :is_not_scrolling) => :stirring(share)
    (:holding(_), :is_no_tap) => :doubting
    (:stirring(_), :is_no_tap) => :believing
    (_, :has_gone) => :believing
    else => self
  }
}

// A slider that a page can be scrolled from. After `on.slide` comes `on.finish` if it's let go, or
// `on.call_off` if the browser interrupts.
pub view Slider(share: Share, on.slide: Share, on.finish, on.call_off, ...input) {
  var state = Slide.believing

  fn hear(sign: Sign) { @state = @state.after(sign) }

  fn slide(change: EventHandle, to: Share) {
    if @state is :believing | :stirring(_) { return on.slide(to) }

    @state = :holding(to)
    slider = browser.event_of(change)?.target?.as<HTMLInputElement>() else return
    slider.value = "{share}"
  }

  // A drag that ends where it began brings no change event, but may have moved the other shares.
  fn lift() {
    if @state is :holding(tapped) | :stirring(tapped) and not @has_caught_scroll {
      on.slide(tapped)
    }

    hear(:is_no_tap)
    on.finish()
  }

  fn interrupt(event: PointerEvent) {
    hear(if event.touch or event.pen { :may_scroll } else { :is_not_scrolling })
    on.call_off()
  }

  // When a scroll begins the pointer is canceled, and from then on there are only touch events.
  <input
    type="range"
    min="0"
    max="100"
    value={share}
    on.input={slide(event.handle, value)}
    on.change={on.finish()}
    on.pointermove={hear(:is_not_scrolling)}
    on.pointerup={lift()}
    on.pointercancel={interrupt(event)}
    on.touchstart={hear(:may_scroll)}
    on.touchmove={hear(:is_no_tap)}
    on.touchend={hear(:has_gone)}
    on.touchcancel={hear(:has_gone)}
    ...
  />
}

// Follows the finger or pen that came down in a triangle, until it lifts. Any other may be
// scrolling.
pub helper tracer(on.tap_outside) {
  var finger: Int? = none

  pub fn is_tracing(event: PointerEvent) -> Bool { @finger == event.id }

  pub fn press(event: PointerEvent) {
    is_inside = triangle.blend_under(event) is not none
    if (event.touch or event.pen) and is_inside and @finger is none { @finger = event.id }
  }

  // A swipe is canceled, and never lifts. So what lifts outside the triangle was a tap.
  pub fn lift(event: PointerEvent) {
    if is_tracing(event) {
      @finger = none
    } else if @finger is none and triangle.blend_under(event) is none {
      on.tap_outside()
    }
  }

  pub fn cancel(event: PointerEvent) {
    if is_tracing(event) { @finger = none }
  }
}
