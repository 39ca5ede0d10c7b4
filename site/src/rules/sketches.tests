// A short way to write wishes in tests, with a character for each night.
import ./wishes { Wish }

// "L" is longed for, "w" is welcome, "x" is impossible and "." is blank.
pub fn painted(sketch: Str) -> List<Wish> {
  sketch.bytes.map(mark => match mark {
    'L' => Wish.longed_for
    'w' => Wish.welcome
    'x' => Wish.impossible
    else => Wish.blank
  })
}
