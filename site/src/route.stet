// The shores of the reservoir, how they pair up, and how much of each a survey covers.

pub table Ground | title: Str {
  rich           | "Rich ground"
  sparse         | "Sparse ground"
}

// They're walked in this order. Rich ground comes both first and last, so that neither practice nor
// tiredness falls on just one kind.
pub table Shore | title: Str        | ground: Ground | story: Str {
  landing       | "Ferry Landing"   | :rich          | "People have been dropping things off this jetty for sixty years."
  flats         | "The Long Flats"  | :sparse        | "No path comes down here, and the boats kept well away."
  reach         | "Heron Reach"     | :sparse        | "Only the birds come here, though an old road once ran down to the water."
  village       | "Drowned Village" | :rich          | "They had a month to pack before the water came, and they left in a day."
}

// Each half of a survey is a rich shore and its sparse neighbor. Twins lie in the same half, and
// pace is compared within each.
pub table Half | rich: Shore | sparse: Shore {
  first        | :landing    | :flats
  second       | :village    | :reach
}

claim every half: Half { half.rich.ground == :rich and half.sparse.ground == :sparse }

// The counts are for each shore. `tests` is how many test objects it has, and a rich one has
// `strays` as well.
pub table Length | title: Str | rich_patches: Int | sparse_patches: Int | tests: Int | strays: Int
    | minutes: Int {
  short | "Short survey" | 14 | 36 | 3 | 4 | 6
  full  | "Full survey"  | 30 | 90 | 6 | 9 | 15
}

pub fn Length.patches_on(self, shore: Shore) -> Int {
  if shore.ground == :rich { @rich_patches } else { @sparse_patches }
}

pub fn Length.patch_count(self) -> Int { 2 * (@rich_patches + @sparse_patches) }

// The position in the survey of a shore's first patch, counting from 0.
pub fn Length.start_of(self, shore: Shore) -> Int {
  match shore {
    :landing => 0
    :flats => @rich_patches
    :reach => @rich_patches + @sparse_patches
    :village => @rich_patches + 2 * @sparse_patches
  }
}
