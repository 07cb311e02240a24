// What people have lost in the reservoir. `size` is a thing's usual length on a patch that's 800
// across. That isn't to scale, since a key would be a speck beside a car.
pub table Thing | label: Str        | size: Int | story: Str {
  key           | "a key"           | 76        | "Its door is somewhere under the same mud."
  padlock       | "a padlock"       | 68        | "Still locked. The key may be nearby."
  watch         | "a pocket watch"  | 72        | "It stopped at ten past ten."
  spectacles    | "some spectacles" | 84        | "Their owner couldn't see to look for them."
  horseshoe     | "a horseshoe"     | 70        | "The luck has run out of it."
  scissors      | "some scissors"   | 88        | "Perhaps they cut the ribbon on the dam."
  spanner       | "a spanner"       | 90        | "Dropped from an outboard motor, with a short word."
  duck          | "a rubber duck"   | 72        | "It had one job."
  fork          | "a fork"          | 92        | "The rest of the picnic floated."
  bottle        | "a bottle"        | 98        | "There's no message in it."
  boot          | "a boot"          | 90        | "Somebody hopped home."
  teapot        | "a teapot"        | 96        | "Left to steep for sixty years."
  anchor        | "an anchor"       | 112       | "Nobody had tied on the other end."
  sword         | "a sword"         | 134       | "The lady of the lake has moved out."
  guitar        | "a guitar"        | 132       | "One campfire song too many."
  bicycle       | "a bicycle"       | 134       | "There is always a bicycle."
  car           | "an entire car"   | 300       | "The handbrake is off."
}

// The label as it begins a sentence.
pub fn Thing.title(self) -> Text { "{@label[..1].upper_ascii()}{@label[1..]}" }

// A survey has just one car, and any number of these.
pub fn common() -> List<Thing> { Thing.all.filter(thing => thing != :car) }
