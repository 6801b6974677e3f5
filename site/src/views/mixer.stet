// Sliders for the blend in the mixing cup.
import browser
import icons { Icon }
import ../cup
import ../hand
import ../rules/blend { Bucket, Share }

pub view Mixer() {
  // The two buckets that were set last. The one that was set before this one stays as it is.
  var latest = Bucket.a
  var earlier = Bucket.b

  // The bucket that's being set, which only counts as the latest once it's let go.
  var pouring: Bucket? = none

  fn pour(bucket: Bucket, share: Share) {
    @pouring = bucket
    kept = if bucket == @latest { @earlier } else { @latest }
    cup.drag_mix(cup.mix.with_share(bucket, share, kept))
  }

  fn finish() {
    bucket = @pouring.take() else return
    if bucket != @latest {
      @earlier = @latest
      @latest = bucket
    }

    cup.drop_mix()
  }

  fn call_off() {
    if @pouring.take() is not none { cup.cancel_drag() }
  }

  <div class="mixer" role="group" aria-label="Your mix">
    for bucket in Bucket.all {
      <Measure
        bucket={bucket}
        on.pour={pour(bucket, value)}
        on.finish={finish()}
        on.call_off={call_off()}
      />
    }
  </div>
}

view Measure(bucket: Bucket, on.pour: Share, on.finish, on.call_off) {
  live share = cup.mix.share(bucket)

  // The browser moves a slider as soon as a finger lands, though that may be the start of a scroll.
  // So that share is held back, and counts only if it was a tap. Once the page is scrolling, a
  // finger has touch events but no pointer events.
  var may_be_scrolling = false
  var held_back: Share? = none

  fn slide(to: Share) {
    if not @may_be_scrolling { return on.pour(to) }

    @held_back = to
    slider = document.element(".bucket-{bucket.name} input").as<HTMLInputElement>() else return
    slider.value = "{@share}"
  }

  fn lift() {
    if @held_back.take() is some(tapped) and not hand.has_caught_scroll { on.pour(tapped) }
    on.finish()
  }

  fn end_touch() {
    @may_be_scrolling = false
    @held_back = none
  }

  fn nudge(to: Share) {
    on.pour(to)
    on.finish()
  }

  <div class="measure bucket-{bucket.name}">
    <b>{bucket.letter}</b>
    <button
      class="ghost icon small"
      aria-label="Less {bucket.letter}"
      disabled={@share == 0}
      on.click={nudge(max(@share - 1, 0))}
    >
      <Icon name={icons.minus}/>
    </button>
    <span class="share">"{@share}%"</span>
    <button
      class="ghost icon small"
      aria-label="More {bucket.letter}"
      disabled={@share == 100}
      on.click={nudge(min(@share + 1, 100))}
    >
      <Icon name={icons.plus}/>
    </button>
    <input
      type="range"
      min="0"
      max="100"
      aria-label="Bucket {bucket.letter}"
      value={@share}
      on.input={slide(value)}
      on.change={on.finish()}
      // A drag that ends where it began brings no change, but may have moved the other shares.
      on.pointerup={lift()}
      on.touchstart={@may_be_scrolling = true}
      on.touchmove={@held_back = none}
      on.pointermove={@may_be_scrolling = false}
      on.pointercancel={
        @may_be_scrolling = event.touch or event.pen
        on.call_off()
      }
      on.touchend={end_touch()}
      on.touchcancel={end_touch()}
    />
  </div>
}
