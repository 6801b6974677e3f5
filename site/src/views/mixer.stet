// Sliders for the blend in the mixing cup.
import ../rules/blend { Bucket, Share }
import ../studio

pub view Mixer() {
  // The two buckets that were set last. The one that was set before this one stays as it is.
  var latest = Bucket.a
  var earlier = Bucket.b

  fn pour(bucket: Bucket, share: Share) {
    if bucket != @latest {
      @earlier = @latest
      @latest = bucket
    }

    studio.set_mix(studio.mix.with_share(bucket, share, @earlier))
  }

  <div class="mixer" role="group" aria-label="Your mix">
    for bucket in Bucket.all { <Measure bucket={bucket} on.pour={pour(bucket, value)}/> }
  </div>
}

view Measure(bucket: Bucket, on.pour: Share) {
  live share = studio.mix.share(bucket)

  <label class="measure bucket-{bucket.name}">
    <span><b>{bucket.letter}</b> <span class="share">"{@share}%"</span></span>
    <input
      type="range"
      min="0"
      max="100"
      aria-label="Bucket {bucket.letter}"
      value={@share}
      on.input={on.pour(value)}
    />
  </label>
}
