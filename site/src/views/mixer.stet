// Sliders for the blend in the mixing cup.
import icons { Icon }
import ../cup
import ../input/touch { Slider }
import ../rules/blend { Bucket, Share }

pub view Mixer() {
  // The two buckets that were set last. The one that was set before this one stays as it is.
  var latest = Bucket.a
  var earlier = Bucket.b

  // The bucket that's being set, which only counts as the latest once it's let go.
  var pouring: Bucket? = none

  fn pour(bucket: Bucket, share: Share) {
    @pouring = bucket
    kept = if bucket == @latest { @earlier } else { @latest }
    cup.drag_mix(cup.mix.with_share(bucket, share, kept))
  }

  fn finish() {
    bucket = @pouring.take() else return
    if bucket != @latest {
      @earlier = @latest
      @latest = bucket
    }

    cup.drop_mix()
  }

  fn call_off() {
    if @pouring.take() is not none { cup.cancel_drag() }
  }

  <div class="mixer" role="group" aria-label="Your mix">
    for bucket in Bucket.all {
      <Measure
        bucket={bucket}
        on.pour={pour(bucket, value)}
        on.finish={finish()}
        on.call_off={call_off()}
      />
    }
  </div>
}

view Measure(bucket: Bucket, on.pour: Share, on.finish, on.call_off) {
  live share = cup.mix.share(bucket)

  fn nudge(to: Share) {
    on.pour(to)
    on.finish()
  }

  <div class="measure bucket-{bucket.name}">
    <b>{bucket.letter}</b>
    <button
      class="ghost icon small"
      aria-label="Less {bucket.letter}"
      disabled={@share == 0}
      on.click={nudge(max(@share - 1, 0))}
    >
      <Icon name={icons.minus}/>
    </button>
    <span class="share">"{@share}%"</span>
    <button
      class="ghost icon small"
      aria-label="More {bucket.letter}"
      disabled={@share == 100}
      on.click={nudge(min(@share + 1, 100))}
    >
      <Icon name={icons.plus}/>
    </button>
    <Slider
      class="slider"
      aria-label="Bucket {bucket.letter}"
      share={@share}
      on.slide={on.pour(value)}
      on.finish={on.finish()}
      on.call_off={on.call_off()}
    />
  </div>
}
