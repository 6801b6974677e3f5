expect all().size == 5151
expect even.neighbors(3).size == 37
expect Blend { a: 100, b: 0, c: 0 }.neighbors(1).size == 3
expect Blend { a: 50, b: 30, c: 20 }.distance(Blend { a: 46, b: 27, c: 27 }) == 7

test "the other buckets keep their proportion when one is changed" {
  start = Blend { a: 40, b: 40, c: 20 }
  expect start.with_share(:a, 70) == Blend { a: 70, b: 20, c: 10 }
  expect start.with_share(:b, 10) == Blend { a: 60, b: 10, c: 30 }
  expect start.with_share(:c, 100) == Blend { a: 0, b: 0, c: 100 }
}

test "two empty buckets share what the third gives up" {
  expect Blend { a: 100, b: 0, c: 0 }.with_share(:a, 60) == Blend { a: 60, b: 20, c: 20 }
}

test "setting a share to what it was changes nothing" (bucket: Bucket) {
  for blend in all() {
    expect blend.with_share(bucket, blend.share(bucket)) == blend
  }
}

test "a saved blend has to be three whole percentages that total one hundred" {
  expect json.try_decode<Blend>(`{"a":50,"b":30,"c":20}`) is not none
  expect json.try_decode<Blend>(`{"a":50,"b":30,"c":21}`) is none
  expect json.try_decode<Blend>(`{"a":110,"b":-10,"c":0}`) is none
  expect json.try_decode<Blend>(`{"a":49.5,"b":30.5,"c":20}`) is none
}
