# Anything in the Mud

The reservoir is empty, and you're the volunteer who checks its bed for lost things, from keys to an
entire car. Some shores are rich and others almost bare. At the end you see everything that you
walked past, and whether your eye gave up sooner where finds were rare.

It's a web page written in Stet, and drawn on 2D canvases. Stet's pages are experimental, and this
one has only been tried in Chromium.

    stet run --watch    # serves it at http://127.0.0.1:8080, and needs Node 22.15 or later
    stet test           # runs the tests, and needs Chromium for those of the page
    stet prove          # proves the claims
    stet release        # writes the site to site/dist

## How to play

Try the practice patch, and then choose a survey of 100 or 240 patches. Click or tap what you find,
or press **Wave on** (Space). The arrow keys aim and Enter marks, and Escape pauses.

- You walk four shores: rich, sparse, sparse and rich. Half of a rich shore's patches hold
  something, and about one in twelve of a sparse one's.
- You get one answer for each patch. A mark on plain mud uses it up, and is a miss if the patch held
  something. Misses are kept from you until the end.
- A patch is timed only while it's in view. Pausing, leaving the tab or reloading covers it. An
  answer in its first 0.3 s is taken for a stray second press, and ignored.
- The browser keeps one survey, so you can come back to it. From a pause you can also finish early.

## The rules that it keeps

**Each patch holds one target or none.** A patch's type has room for no more.

**Every answer is recorded once.** It's proved that the logbook takes an answer just when it's for
the patch that's next, that it never changes or drops one, and that it takes none after the survey
has ended. That the page sends it the right answer and time is only tested, with double clicks, held
keys, reloads and a second tab. A browser has no lock on its storage, so if two tabs answer within a
few milliseconds, one answer may replace the other.

**Rich and sparse shores use matched test objects.** It's proved that each test object's twin is in
the other kind of ground and is the same thing, with the same size, angle and burial, and that the
report pairs only such twins. It's only tested that every patch has the same amount of clutter, that
the shores are as rich as is said above, and that half of the pairs are met in rich ground first.
A rich shore's other objects, and the car, have no twins and are left out of the misses compared.

**Enough of an object shows to recognize it.** That's taken to mean 60% to 80% of its outline, along
with the feature that gives it away, such as a key's teeth. The outline is the whole edge between a
thing and the ground, as its washed picture draws it, leaving out its shadow. The edge of a hole
counts, and a line with the thing on both sides doesn't. The percentage in the final survey is of
that edge, by length, and **measuring may be off by 3 points at most.**

An outline is measured at 400 points. It's proved that at least 60% of them are above the mud, along
with one point of the feature, and that all 400 are inside the patch. The 80% is checked at every
burial, and a thing that shows too much is posed again. It's only tested that the points give the
same percentage as a separate tracing of the edge, that the rest of a feature shows (for the eleven
that have clear ends), that no stone or branch lies on the points, and that the picture agrees with
them. The 60% was chosen by eye, and not by a trial with people.

**A buried car looks like a car.** Its windows, door and wheels stand out from its body wherever
they're above the mud. That's only tested, on seven cars, each in its patch and its close-up.

**The report is true to what happened.** It's proved that a mark on or just beside the outline that
shows is a find, that one well off to a side of it isn't, and that every object passed is listed as
either found or missed, and never an empty patch. The counts, the median times, the words, the map
and the chart are only tested, against figures that were worked out by hand.

A survey has only 6 or 12 pairs, so it's a demonstration and not a measurement. The report says so,
and gives your result even when it goes against the usual one.

## The code

Everything is in site/src.

| | |
|-|-|
| The rules | `burial`, `target`, `plan`, `logbook`, `findings` and `verdict`, which have the claims |
| The world | `things`, `figures`, `edge`, `pose`, `route`, `scenery`, `cracks` and `reservoir` |
| The state | `session` |
| The canvases | `paint/` |
| The screens | `app` and `views/` |

A survey is saved as a seed and its answers. So a change to how a plan is generated, even to a
thing's size, would rescore saved surveys, and needs a new storage key in `session`. A survey
under an earlier key isn't offered.

The page uses Stet's look, dialogs, shortcuts, icons, data table and zoomable frame. It leaves out
toasts, since a notice over a patch would disturb a timed search, and tabs, since the report reads
as one page. The patch that's being searched isn't zoomable, so that all are searched at one size.
