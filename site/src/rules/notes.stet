// What a potter would say on holding a piece up to the bowl.
import ./finish { Finish, Kinship, band_at, band_width }

pub table Feature | label: Str {
  color           | "Color"
  depth           | "Depth"
  melt            | "Melt"
}

// `offset` is the points of likeness that the feature loses, and is negative if the piece has less
// of it than the bowl. It's none if the feature can't be seen.
pub data Note { words: Text, offset: Int? }

// A feature that loses no more than this is good enough for a twin.
pub const twin_offset = 100 - Kinship.twin.least

pub fn Note.is_match(self) -> Bool { @offset is some(points) and points.abs() <= twin_offset }

pub fn note_on(feature: Feature, piece: Finish, bowl: Finish) -> Note {
  if feature == :depth and piece.surface == :chalky {
    return Note { words: "Hidden by chalk", offset: none }
  }

  offset = offset_of(feature, piece, bowl)
  matching = Note { words: "Matches", offset }
  if matching.is_match() { return matching }

  words = match feature {
    :color => color_words(piece, bowl)
    :depth => "{degree(offset)} {if offset < 0 { "pale" } else { "deep" }}"
    :melt => melt_words(piece.melt - bowl.melt)
  }

  Note { words, offset }
}

fn offset_of(feature: Feature, piece: Finish, bowl: Finish) -> Int {
  match feature {
    :color => signed(piece.hue - bowl.hue, finish.hue_cost)
    :depth => signed(piece.depth - bowl.depth, finish.depth_cost)
    :melt => signed(piece.melt - bowl.melt, finish.melt_cost)
  }
}

fn signed(difference: Int, cost: fn(Int) -> Int) -> Int {
  if difference < 0 { -cost(difference) } else { cost(difference) }
}

fn color_words(piece: Finish, bowl: Finish) -> Text {
  bands_apart = (piece.hue / band_width - bowl.hue / band_width).abs()
  if bands_apart > 0 { return "{bands_apart.with_noun("band", "bands")} away" }

  next = if piece.hue > bowl.hue { piece.hue + band_width } else { piece.hue - band_width }
  "Leans toward {band_at(next.clamp(0, 2000)).name}"
}

fn degree(offset: Int) -> Str {
  if offset.abs() <= 25 { "A little too" } else if offset.abs() <= 55 { "Too" } else { "Far too" }
}

fn melt_words(degrees: Int) -> Text {
  rounded = (degrees.abs() + 5) / 10 * 10
  "About {rounded}° {if degrees < 0 { "underfired" } else { "overfired" }}"
}
