fn things_on(plan: Plan, shore: Shore) -> List<Thing> {
  plan.patches
    .filter(patch => patch.shore == shore)
    .filter_map(patch => patch.target?.specimen.pose.thing)
}

test "half of a rich shore's patches hold something, and few of a sparse one's" (seed: u32) {
  (short, full) = (Plan(seed, :short), Plan(seed, :full))
  expect Shore.all.map(shore => short.positions_on(shore).size) == [14, 36, 36, 14]
  expect Shore.all.map(shore => things_on(short, shore).size) == [7, 3, 4, 7]
  expect Shore.all.map(shore => full.positions_on(shore).size) == [30, 90, 90, 30]
  expect Shore.all.map(shore => things_on(full, shore).size) == [15, 6, 7, 15]
}

test "each shore starts where the route says" {
  for length in Length.all {
    plan = Plan(1, length)
    expect Shore.all.all(shore => plan.positions_on(shore)[0] == length.start_of(shore))
  }
}

test "there's one car, and no shore has two of anything" (seed: u32, length: Length) {
  plan = Plan(seed, length)
  expect Shore.all.map(shore => things_on(plan, shore).count(thing => thing == :car))
    == [0, 0, 1, 0]
  expect Shore.all.all(shore => Set.of(things_on(plan, shore)).size == things_on(plan, shore).size)
}

test "half of the twins are met in rich ground first, and none at the start of a shore" (
  seed: u32,
  length: Length,
) {
  plan = Plan(seed, length)
  expect plan.twins.count(pair => pair.rich < pair.sparse) * 2 == plan.twins.size
  for position in plan.twins.flat_map(pair => [pair.rich, pair.sparse]) {
    shore = plan.patches[position].shore
    expect position >= length.start_of(shore) + length.patches_on(shore) / 5
  }
}

test "a seed always gives the same survey, and another seed gives another" {
  expect Plan(7, :short) == Plan(7, :short) and Plan(7, :short) != Plan(8, :short)
}

// All that decides how a saved answer is scored, and what its patch looked like.
fn fingerprint(plan: Plan) -> Int {
  var numbers = plan.twins.flat_map(pair => [Int(pair.rich), Int(pair.sparse)])
  for patch in plan.patches {
    numbers.push(patch.seed)
    object = patch.target else continue
    lying = object.specimen.pose
    numbers.extend([Int(lying.thing), lying.size, lying.turn, lying.rise, lying.ripple])
    numbers.extend([object.specimen.mud_level, object.at.x, object.at.y])
    numbers.append(object.specimen.exposed().flat_map(bead => [bead.x, bead.y]))
  }

  var hash = 0
  for number in numbers { hash = (hash * 31 + number).floor_mod(1_000_000_007) }
  hash
}

// If this fails, saved surveys would come back with other objects in them. Either undo that, or
// change the storage key in state/saved_survey.stet along with these numbers.
test "a seed's survey stays the same for as long as the storage key does" {
  expect Length.all.map(
    length => [0, 1, 2, (1 << 30) - 1].sum(seed => fingerprint(Plan(seed, length)))
  ) == [1_282_552_525, 2_626_370_346]
}
