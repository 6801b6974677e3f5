// Sliders for the blend in the mixing cup.
import ../rules/blend { Bucket, Share }
import ../studio

pub view Mixer() {
  <div class="mixer" role="group" aria-label="Your mix">
    for bucket in Bucket.all { <Measure bucket={bucket}/> }
  </div>
}

view Measure(bucket: Bucket) {
  live share = studio.mix.share(bucket)

  fn pour(amount: Share) { studio.set_mix(studio.mix.with_share(bucket, amount)) }

  <label class="measure bucket-{bucket.name}">
    <span><b>{bucket.letter}</b> <span class="share">"{@share}%"</span></span>
    <input
      type="range"
      min="0"
      max="100"
      aria-label="Bucket {bucket.letter}"
      value={@share}
      on.input={pour(value)}
    />
  </label>
}
