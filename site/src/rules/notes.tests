const bowl = Finish { surface: :glossy, hue: 1050, depth: 60, melt: 50 }

fn words(piece: Finish) -> List<Text> {
  Feature.all.map(feature => note_on(feature, piece, bowl).words)
}

test "each note says which way a piece is off" {
  expect words(Finish { ..bowl, hue: 1076, depth: 53, melt: 84 })
    == ["Leans toward plum", "A little too pale", "About 30° overfired"]
  expect words(Finish { ..bowl, hue: 1010, depth: 80, melt: 4 })
    == ["Leans toward turquoise", "Too deep", "About 50° underfired"]
  expect words(Finish { ..bowl, hue: 899, depth: 5 }) == ["2 bands away", "Far too pale", "Matches"]
  expect words(Finish { surface: :chalky, hue: 1100, depth: 60, melt: -10 })
    == ["1 band away", "Hidden by chalk", "About 60° underfired"]
}

test "a piece is a twin just when its surface and every note match" {
  for hue in [1024, 1025, 1075, 1076] {
    for depth in [53, 54, 66, 67] {
      for melt in [29, 30, 70, 71] {
        piece = Finish { surface: :glossy, hue, depth, melt }
        expect piece.is_twin_of(bowl) == words(piece).all(note => note == "Matches")
      }
    }
  }
}
