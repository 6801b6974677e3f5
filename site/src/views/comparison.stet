// How a piece measures up to the bowl.
import ../choice
import ../paint/color { Color }
import ../rules/finish { Finish, Kinship }
import ../rules/notes { Feature, twin_offset }

// A gauge has the bowl in its middle, and each end is this many points of likeness away.
const gauge_reach = 70
const swatch_count = 21

pub view Comparison(look: Finish) {
  live bowl = choice.bowl.look

  <dl class="comparison">
    for feature in Feature.all {
      note = notes.note_on(feature, look, @bowl)
      <div>
        <dt>{feature.label}</dt>
        <dd class="note" class.matches={note.is_match()}>{note.words}</dd>
        <dd class="gauge" aria-hidden="true"><Gauge feature={feature} offset={note.offset}/></dd>
      </div>
    }
    <div>
      <dt>"Surface"</dt>
      <dd class="note" class.matches={look.surface == @bowl.surface}>
        if look.surface == @bowl.surface { "Matches" } else { "Should be {@bowl.surface.name}" }
      </dd>
    </div>
  </dl>
}

view Gauge(feature: Feature, offset: Int?) {
  for i in 0..swatch_count {
    paint =
      swatch(feature, choice.bowl.look, (i * 2 + 1 - swatch_count) * gauge_reach / swatch_count)
    <span style.background-color="rgb({paint.red} {paint.green} {paint.blue})"></span>
  }
  <i class="goal" style.width="{along_gauge(twin_offset) - along_gauge(-twin_offset)}%"></i>
  if offset is some(points) {
    <i class="needle" style.left="{along_gauge(points)}%"></i>
  }
}

// As a percentage of a gauge's width.
fn along_gauge(offset: Int) -> F64 {
  50.0 + (F64(offset) / F64(gauge_reach)).clamp(-1.0, 1.0) * 50.0
}

// The color of a gauge at an offset from its middle, in points of likeness. For color and depth,
// that's how a piece would look if its needle stood there.
fn swatch(feature: Feature, bowl: Finish, offset: Int) -> Color {
  match feature {
    :color => color.tint_at((bowl.hue + finish.hue_difference(offset)).clamp(0, 2000)).rich
    :depth => color.tint_at(bowl.hue).at_depth(F64(bowl.depth) + finish.depth_difference(offset))
    :melt =>
      color.hex(0x6f6a66).toward(color.hex(0xff8a2a), F64(offset) / F64(gauge_reach) / 2.0 + 0.5)
  }
}

// A stranger has no dots, and a twin has all three.
pub view Dots(kinship: Kinship) {
  <span class="dots" aria-hidden="true">
    for _ in 0..Int(kinship) { <i></i> }
  </span>
}
