// A blend of the three buckets.
import json { Json }

pub type Share = Int where 0 <= it <= 100

// The buckets have no labels, so the player chalks a letter on each.
pub table Bucket | letter: Str {
  a              | "A"
  b              | "B"
  c              | "C"
}

// Three whole percentages that total one hundred. No other value of this type can be made, or read
// from what's saved.
pub data Blend { a: Share, b: Share, c: Share } where a + b + c == 100
pub Blend is Json

pub const even = Blend { a: 34, b: 33, c: 33 }

pub fn Blend.share(self, bucket: Bucket) -> Share {
  match bucket {
    :a => @a
    :b => @b
    :c => @c
  }
}

pub fn Blend.label(self) -> Text { "A {@a} · B {@b} · C {@c}" }

// The most that any one bucket's share differs between the two blends.
pub fn Blend.distance(self, other: Blend) -> Int {
  claim every bucket: Bucket { (@share(bucket) - other.share(bucket)).abs() <= result }
  claim any bucket: Bucket { (@share(bucket) - other.share(bucket)).abs() == result }

  max((@a - other.a).abs(), max((@b - other.b).abs(), (@c - other.c).abs()))
}

// Sets one bucket's share, and leaves `kept` as it is if there's room. The third bucket makes up
// the difference, so setting two in turn gives exactly the blend that was meant.
pub fn Blend.with_share(self, bucket: Bucket, share: Share, kept: Bucket) -> Blend {
  require kept != bucket
  claim result.share(bucket) == share
  claim result.share(kept) == min(@share(kept), 100 - share)

  kept_share = min(@share(kept), 100 - share)
  rest = 100 - share - kept_share
  Blend {
    a: if bucket == :a { share } else if kept == :a { kept_share } else { rest },
    b: if bucket == :b { share } else if kept == :b { kept_share } else { rest },
    c: if bucket == :c { share } else if kept == :c { kept_share } else { rest },
  }
}

// Every blend that's within `reach` of this one.
pub fn Blend.neighbors(self, reach: Share) -> List<Blend> {
  claim every other: Blend {
    if @distance(other) <= reach { result.has(other) }
  }

  var found = List<Blend>()
  for a in max(0, @a - reach)..=min(100, @a + reach) {
    for b in max(0, @b - reach)..=min(100 - a, @b + reach) {
      invariant every other: Blend {
        if @distance(other) <= reach and (other.a < a or (other.a == a and other.b < b)) {
          found.has(other)
        }
      }

      blend = Blend { a, b, c: 100 - a - b }
      if @distance(blend) <= reach { found.push(blend) }
    }
  }

  found
}

pub fn all() -> List<Blend> {
  claim every blend: Blend { result.has(blend) }

  even.neighbors(100)
}
