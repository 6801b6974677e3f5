// Sliders for the blend in the mixing cup.
import icons { Icon }
import ../rules/blend { Bucket, Share }
import ../studio

pub view Mixer() {
  // The two buckets that were set last. The one that was set before this one stays as it is.
  var latest = Bucket.a
  var earlier = Bucket.b

  fn pour(bucket: Bucket, share: Share) {
    if bucket != @latest {
      @earlier = @latest
      @latest = bucket
    }

    studio.drag_mix(studio.mix.with_share(bucket, share, @earlier))
  }

  <div class="mixer" role="group" aria-label="Your mix">
    for bucket in Bucket.all {
      <Measure bucket={bucket} on.pour={pour(bucket, value)} on.finish={studio.drop_mix()}/>
    }
  </div>
}

view Measure(bucket: Bucket, on.pour: Share, on.finish) {
  live share = studio.mix.share(bucket)

  fn nudge(to: Share) {
    on.pour(to)
    on.finish()
  }

  <div class="measure bucket-{bucket.name}">
    <b>{bucket.letter}</b>
    <button
      class="ghost icon small"
      aria-label="Less {bucket.letter}"
      disabled={@share == 0}
      on.click={nudge(max(@share - 1, 0))}
    >
      <Icon name={icons.minus}/>
    </button>
    <span class="share">"{@share}%"</span>
    <button
      class="ghost icon small"
      aria-label="More {bucket.letter}"
      disabled={@share == 100}
      on.click={nudge(min(@share + 1, 100))}
    >
      <Icon name={icons.plus}/>
    </button>
    <input
      type="range"
      min="0"
      max="100"
      aria-label="Bucket {bucket.letter}"
      value={@share}
      on.input={on.pour(value)}
      on.change={on.finish()}
      // A drag that ends where it began brings no change, but may have moved the other shares.
      on.pointerup={on.finish()}
      on.pointercancel={on.finish()}
    />
  </div>
}
