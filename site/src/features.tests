// That the feature which gives a thing away is in its pictures, and not just above the mud's level.
import test_tabs
import ./lines { circle }
import ./picture { Picture, look_at, median }
import ./target { Target }
import ./tracing { shows }

with test_tabs

// The hole's radius is 6. It's dark out to 5 and the body is light from 7, so it has to be round.
fn Picture.expect_dark_round_hole(self, guitar: Target) {
  expect guitar.specimen.pose.thing == :guitar
  hole = @shades_of(guitar, lines.spread([circle(-16, 0, 5), circle(-16, 0, 1.5)], 20))
  body = lines.spread([circle(-16, 0, 7.3)], 16).filter(point => shows(guitar.specimen, point))
  expect body.size >= 10 and hole.all(shade => shade < 65.0)
  for shade in @shades_of(guitar, body) { expect shade - median(hole) >= 35.0 }
}

test "a guitar's sound hole is plainly darker than the body round it" {
  set_time_limit(2m)
  look_at(6, :full, 26, (picture, guitar) => picture.expect_dark_round_hole(guitar))
}
