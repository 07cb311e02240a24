// The tests' own account of each thing's feature, which shares nothing with the page's.
import ../things { Thing }

// The feature that gives each thing away, by a line round it or along it. It's written here from
// the pictures, so that a point in features.stet can't be moved unnoticed. A new thing needs a row.
pub table feature_of(thing: Thing) -> Str {
  :key        => "M 22 4 L 22 23 L 46 23 L 46 4"  // teeth
  :padlock    => "M -21 -6 L -21 -20 Q -21 -42 0 -42 Q 21 -42 21 -20 L 21 -6"  // shackle
  :watch      => "M -14 3 L 0 13 L 19 -2"  // hands
  :spectacles => "M -8 10 Q 0 1 8 10"  // bridge
  :horseshoe  => "M -19 31 L -26 31 Q -16 47 0 47 Q 16 47 26 31 L 19 31 L 0 28 Z"  // toe
  :scissors   => "M -35 -28 L -46 -17 L -46 17 L -35 28"  // rings
  :spanner    => "M 37 -18 L 51 -8 L 30 0 L 51 8 L 37 18"  // jaws
  :duck       => "M 22 -27 L 34 -28 L 52 -25 L 32 -13"  // eye and beak
  :fork       => "M 25 -11 L 49 -11 L 49 11 L 25 11"  // tines
  :bottle     => "M 22 -6 L 50 -7 L 50 7 L 22 6"  // neck
  :boot       => "M 14 17 L 32 19 Q 46 22 46 38 L 14 38"  // toe
  :teapot     => "M 30 2 Q 34 4 36 -8 Q 38 -20 52 -20 Q 45 -14 45 -4 Q 43 18 28 22"  // spout
  :anchor     => "M -22 35 Q -13 42 0 43 Q 13 42 22 35 L 0 25 Z"  // crown
  :sword      => "M -22 -15 L -47 0 L -22 15"  // hilt
  :guitar     => "M -22 0 L 51 0"  // sound hole, neck and head
  :bicycle    => "M 22 -14 L 19 -25 L 10 -27"  // handlebars
  :car        => "M 8 -17 L 21 -6 L 40 -3"  // windscreen and bonnet
}
