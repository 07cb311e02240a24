# Anything in the Mud

This page is a game that shows how your eye gives up sooner when finds become rare.

The reservoir is empty, and you're the volunteer who checks its bed for lost things, from keys to an
entire car. Some shores are rich and others almost bare. At the end you see everything that you
walked past, and how your search time and misses compare between the two.

It's written in Stet, and drawn on 2D canvases. Stet's pages are experimental, and this one has only
been tried in Chromium.

## The words that it uses

- A **patch** is one square of mud, which is 800 **units** across. It holds one lost thing or none.
  You answer it by **marking** what you find, or by **waving it on**.
- A **survey** is one walk over four **shores**, of 100 patches if it's short and 240 if it's full.
- A shore's **ground** is **rich** or **sparse**. Half of a rich shore's patches hold something, and
  about one in twelve of a sparse one's.
- A survey has two **halves**, each of a rich shore and its sparse neighbor.
- A **test object** is a thing that's buried twice in a survey, in just the same way, once in each
  kind of ground. Each of the two is the other's **twin**.
- A **seed** is the random number that decides what lies in every patch of a survey.
- The **results** appear when a survey ends, under the title "Final survey". Their **headline**
  compares your pace in the two grounds, and two **verdicts** say what's more than chance.
- The **record** has one **line** of figures for each survey that you've ended.

## Walk a survey

You need Stet, and Node 22.15 or later. Run this in the project's folder, and open
http://127.0.0.1:8080.

    stet run --watch

Click or tap what you find, or press **Wave on** (Space). The arrow keys aim, Enter marks and Escape
pauses. The patch on the home screen is for practice, and counts for nothing.

This walk takes about three minutes, and plays someone who sees nothing and hurries where finds are
rare.

1. Press **Short survey**, and **Start afresh** if you're asked. Then press **Search this shore**.
2. Wave on each of Ferry Landing's 14 patches after about two seconds.
3. Press **Search this shore** as you come to The Long Flats and Heron Reach, and wave on the 36
   patches of each after about one second.
4. Press it again at Drowned Village, and wave on its 14 patches after about two seconds.

The results then begin like this. The headline depends on your timing, and the other two lines are
the same for every seed.

    Where finds were rare, you gave up 50% sooner.
    You checked 100 patches, and found 0 of the 21 lost things there.
    Of 6 test objects that lay in both kinds of ground, you missed 6 in each.

Choose a picture under "Everything you walked past" for a **second look** at its whole patch, or
press **Your record** to see the survey's line. Then go out again, and really look.

## What's proved, and what's only tested

A proof covers every input, and a test covers only the cases that it tries.

**What the page works out is mostly proved.** Each patch gets one answer, twins match, and enough of
each thing is above the mud at the points where it's measured. The results' figures follow from your
answers, the verdicts follow their rules, and no survey has two lines in the record.

**What's on screen is only tested.** That includes the words, tables, charts and pictures, and the
geometry that places a thing's points.

**Saving is only tested,** with reloads, a second tab and full storage.

Each rule below says more exactly how it's checked. A proof "across the whole page" covers every
button and key, and relies on Stet's experimental model of a page.

    stet prove           # proves the claims
    stet test --scripts  # runs the tests and the script in test/, and needs Chromium
    stet release         # writes the site to site/dist

One check takes a minute or two, so those commands leave it out. Run it after changing a canvas.

    stet build && SITE=site/tmp/site slow/graphics-reset.mjs

## The rules

### The shores and their objects

You walk Ferry Landing (rich) and The Long Flats (sparse), which are the first half, and then Heron
Reach (sparse) and Drowned Village (rich), which are the second. **Each patch holds one target or
none,** since a patch's type has room for no more.

**Rich and sparse shores use matched test objects.** A rich shore's other objects, and the car, have
no twins and are left out of the misses compared. Twins are matched by their centers, counting
what's buried. So although the results say that they lay as far from the middle, the parts that show
may not have. In 3,000 seeds, the largest such difference was 72 units.

It's proved that each test object's twin is in the other kind of ground and is the same thing, with
the same size, angle and burial, and with its center as far from the middle of its patch. It's
proved that the results pair only such twins, and that every patch's scenery has the same number of
stones and branches.

It's only tested that the shores are as rich as is said above, that half of the pairs are met in
rich ground first, that the clutter is painted, and that twins are painted equally plainly. A script
tests that the same mud looks the same on screen on every shore, styles and all, at three window
sizes.

### How much of an object shows

**Enough of an object shows to recognize it.** That's taken to mean 60% to 80% of its outline, along
with the **feature** that gives it away, such as a key's teeth. The 60% was chosen by eye, and not
by a trial with people.

The outline is the whole edge between a thing and the ground, as its washed picture draws it,
leaving out its shadow. The edge of a hole counts, and a line with the thing on both sides doesn't.
The percentage in the results is of that edge, by length, and may be off by 3 points at most.

An outline is measured at 400 points. It's proved that at least 60% of them are above the mud, along
with the points that mark the feature, and that all 400 are inside the patch. It's proved that the
circle round each stone, and each joint of a branch, is clear of the points that show. The 80% is
checked at every burial, and a thing that shows too much is posed again.

The proofs stop at those points, and take the geometry that places them and measures distances on
trust. These are only tested:

- The points give the same percentage as a separate tracing of the edge.
- Each thing's feature shows at 20 points along it, in 2,000 burials of each. An anchor's feature is
  its crown, so a fluke may be buried, and a fork's is its tines, so most of its handle may be. In
  under 1 burial in 1,000, the root of a teapot's spout or a tip of a sword's guard is a unit or two
  under.
- A stone stays inside its circle, and a branch is clear between its joints.
- Each thing is painted where it's measured, with its feature, and goes under the mud within about 4
  units of the measured level. That's tried on one pose of each, in its patch and in the results'
  close-up.
- A feature that's drawn inside the outline stands out from what's round it, in three poses of each.
  Those are a watch's hands, a duck's eye, a guitar's sound hole and a car's windscreen.
- A guitar's feature is its head, its neck and its whole sound hole. All three show, right round
  their edges, in 2,000 burials. The hole is dark and round, with no smears or strings across it,
  while the rest of the guitar is muddy. That's tried on six guitars, each in its patch and its
  close-up.
- A car's windows, door and wheels stand out from its body wherever they're above the mud. That's
  tried on seven cars, each in its patch and its close-up.

### Answers

**Every answer is recorded once.** A mark on plain mud uses up a patch's one answer, and is a miss
if the patch held something. Misses are kept from you until the survey ends. It ends at its last
patch, or when you finish early from a pause. If you tab to a button, Space presses that one and
doesn't wave the patch on.

It's proved that a survey takes an answer just when it's for the patch that's next, that it never
changes or drops one, and that it takes none after it has ended. It's proved that it ends only in
those two ways, and across the whole page, that finishing early needs a yes. It's only tested that
the page passes on the right answer, through double clicks and held keys, and that misses stay
hidden.

**A find is a mark on or just beside what shows.** It's proved that a mark within 24 units, both
across and down, of a point of the outline that shows is a find. It's also proved that every find is
that near to a point that shows, on the outline or on a grid inside it. It's only tested that the
grid lies on the thing and covers it, so that a mark in the middle of a car counts.

### A patch's clock

**A patch is timed from when it's on screen.** Pausing, leaving the tab or reloading covers it and
stops its clock. An answer in its first 0.3 s is taken for a stray second press, and ignored.

It's proved that a survey adds up the times that it's given for a patch, before and after a pause.
Across the whole page, it's proved that no answer is taken that's timed at under 0.3 s, and that the
clock waits for a frame. It's only tested that the patch is then on screen, and that the page passes
on the right time, even through slow frames.

A time can be wrong in two ways, and the page warns of neither. Scrolling away doesn't stop the
clock. If two windows show the same patch, only the time in the first to pause or answer is kept.

**You're never timed or scored on a patch while it's blank.** If the browser's graphics are reset, a
patch's picture is lost, and the survey pauses. The clock stops when the browser reports the loss,
which took about 20 ms in a trial. Every picture is painted again once the graphics are back, and
until then a practice patch is covered and takes no mark. That's only tested, and the repainting
only by the script in slow/, which crashes Chromium's graphics in a search and on each screen, and
compares the pictures before and after.

### The results

**The results are true to what happened,** even when they go against the usual effect. A survey has
only 6 or 12 pairs of twins, so it's a demonstration and not a measurement, and the results say so.

**Each ground has one time before giving up,** which the headline, the bars, the table and the
record all use.

- A half counts if each of its shores has at least three empty patches that were waved on.
- A ground's time is the average of its shores' medians for waving those on, over the halves that
  count. The average is rounded down to a millisecond, and the medians aren't rounded before that.
- If neither half counts, it's the median of all that ground's empty patches that were waved on.

These are proved:

- Every object passed is listed as either found or missed, and an empty patch never is.
- However early a survey ends, each pair whose two patches were passed is compared, just once.
- Each ground's counts and times come from its own patches, and its misses from test objects alone.
- The two times before giving up follow the rule above. Each other time in the table is the median
  of those that it sums up.
- The headline compares those two times. It's "about as long" just when the change rounds to under
  10%, and otherwise has the right direction and the nearest percent. It makes no comparison only if
  a time is missing, or the rich ground's is 0.
- A survey's headline never points the opposite way to its verdict on pace.

The headline doesn't say whether a change is more than chance. So it may say "about as long" above a
verdict of more than chance, if the change is steady but small.

### What's more than chance

The results give two verdicts on that survey alone. The record adds up each count over its surveys,
keeping the halves apart, and then applies the same rules.

**Both verdicts use the coin rule.** Two counts differ by more than chance if a fair coin, tossed as
many times as their sum, would split at least that unevenly, either way, less than 1 time in 20. So
6 to 0 and 61 to 39 do, and 5 to 0 and 60 to 40 don't.

**For misses,** count the test objects that were missed only in sparse ground, and those missed only
in rich. If they differ by more than chance, you miss more in that ground. Otherwise it could be
chance.

**For pace,** take the sparse shore's median time for waving on an empty patch, in each half. Count
the rich shore's empty patches that were waved on after longer than that, and after less. A tie
counts for neither. Times are compared in milliseconds, and this median isn't rounded. A half counts
nothing here unless at least 10 of its sparse shore's empty patches were waved on. You give up
sooner where finds are rare if "longer" wins by the coin rule in both halves, and you keep looking
longer there if "less" does. Otherwise it could be chance or practice.

It's proved that the coin rule is worked out exactly, for counts of any size, and that each verdict
follows from its counts just as these rules say, in both directions. It's proved that a survey's
counts are those that the rules describe, and that the record's totals are the sums of its lines.

No verdict is certain, for three reasons.

- The rules treat patches as independent. A tired or distracted spell slows a whole run of patches,
  and the rules count each of them as fresh evidence.
- A slow start with a tired finish can pass for the ground's effect. Rich ground comes first and
  last, so together they look like giving up sooner in sparse ground, in both halves.
- The 1 in 20 is for a single look, so checking the record after every survey makes it likelier that
  chance will pass for a difference. The rules make no allowance for that, and the page doesn't
  mention it. Of simulated players who missed 30% in both grounds, 17% were told at least once in 20
  full surveys that their misses differed, and 24% in 50.

### The record

**Your record** is reached from the home screen and the results. Its lines are numbered from 1,
oldest first and 25 to a page. Above them are their totals, the two verdicts on all of them
together, and a chart of the two times.

**Each survey that ends is in the record just once, until it's cleared.**

- A survey that's under way, or replaced before it ends, adds nothing.
- The browser keeps the record apart from the saved survey, so its lines and verdicts outlast that.
- If the saved survey has ended, its line is entered or brought up to date as the page opens, so it
  agrees with its results. Other lines keep their figures, since a line doesn't hold its survey's
  answers. So an old line's two times may be medians of a whole ground, even where a half counted.
- A survey can end twice, if its end couldn't be saved or two tabs answer its last patch at once. It
  still has one line, with the later figures.
- **Clear the record** asks first, and leaves the saved survey alone. A cleared line never returns.
  For that, the browser still keeps each cleared survey's seed and the time of its first answer,
  which are what tell one survey from another.

These are proved:

- A line can be made just when its survey has ended, and it has the same figures as the results.
- Entering a line adds it, unless it was cleared before, and changes no other survey's.
- No survey has two lines, and a cleared line is never taken back.
- Across the whole page, clearing the record needs a yes.

It's only tested that the page enters each line, and keeps those that it has.

### Practice

The home screen's patch takes any number of marks. Its thing isn't named or ringed until you find it
or press **Show me**.

**A patch that you're told you missed is one that you did miss, just as it lay.**

- Once the saved survey has ended, the patches that you missed in it come first, in the order that
  you met them. That includes any where you marked plain mud and there was something to find. The
  caption says where each was. The usual patches follow, from the anchor on.
- A survey that's under way offers none, since its misses are kept from you until the end.
- **Practice on these,** under "Everything you walked past", opens the home screen at the first.
- Practice starts from the first patch again after a reload, or when you come back to the home
  screen. It also starts over whenever the misses on offer change, as when another tab ends the
  saved survey or replaces it. With none on offer before or after, it stays where it is.
- A double click counts as two presses here, though not in a survey. So one on **Try another** gives
  the next patch away, and one on **Show me** skips past the answer.

It's proved that a survey offers nothing while it's under way, and then just the misses that its
results list, in the order that you met them. Each is a patch that you answered, held something that
you didn't find, and comes up once, before the usual patches. It's only tested that the patch looks
as it did in the survey, that its caption gives the right place, and that practice starts over when
another tab changes the misses.

**Practice saves nothing, and changes nothing in your survey, its results or your record.** It's
proved that the code for a practice mark, **Show me** and **Try another** never uses the browser's
storage. It's only tested that the page runs no other code for them, and that **Practice on these**
changes nothing either.

### Replacing a survey

The browser keeps one survey, so you can come back to it. **No survey with answers is replaced until
you've been told truly what you'll lose, and said yes.**

- The question is about the survey that's really saved. It says how many patches are checked if
  that's under way, and that only its pictures will be lost if its line is saved. A tab that
  couldn't save warns of its own survey as well.
- If what you'd lose has changed by the time you say yes, nothing is replaced and you're asked
  again. That's when another tab has answered a patch, ended the survey, put one with answers in its
  place or cleared its line. If there's no longer anything to lose, the new survey just begins.

It's proved that the surveys to warn of hold every answer of this tab's survey and of the saved one.
Across the whole page, it's proved that a new survey begins only after the page has found nothing to
lose, or after a yes to its warning of what it found. It's only tested that it reads storage
rightly, that the warning's words are true, and that it looks again after the yes.

### When saving fails

None of this is proved.

**If your survey can't be saved,** the heading of every screen says so at once, until a save works.
The tab then has the only copy, so it keeps the survey, its results and their practice patches until
it's reloaded, even if another tab starts afresh. A reload goes back to what was saved. So if a
survey's last answers weren't saved, you can give them again after you've seen the misses.

**If the record can't be saved,** the home screen, the results and the record say so, and the page
doesn't promise that a line is kept. It tries again at each answer and new survey, and closing or
reloading the page before that works may lose the new lines. It won't save over what another tab has
saved meanwhile, so then it goes on failing even once there's room. Only a reload ends that, and the
page doesn't say so.

**No alert lies over a patch,** so you're never timed or scored under one. In a survey, the alert
takes the progress bar's place, so the patch and its buttons stay where they are. That's tested in
twelve windows. Stet's own notices, such as a panic's, go in the same place, or below a second look,
which was only tried by hand.

**A record that can't be read** shows as empty, with no warning. At the next save it's set aside
under the storage key `record.unread`, and the page offers no way to get at it.

**Storage has no lock.** If two tabs save within a few milliseconds, an answer or a change to the
record may be lost.

## The code

These paths are in site/src. The styles are in site/style.css.

| To find | Look in |
|-|-|
| The shores, the halves, and what a seed puts in each patch | `route` and `plan` |
| The things, their drawings and their features | `things`, `drawings` and `features` |
| How a thing is buried, and whether a mark is on it | `pose`, `burial` and `target` |
| The clutter, the map's land and the charts' layout | `scenery`, `cracks`, `reservoir` and `chart` |
| Geometry and random shapes | `point`, `lines`, `edge` and `at_random` |
| A survey's answers, and what they come to | `logbook`, `findings`, `giving_up` and `median` |
| The results' headline and other sentences | `headline` and `wording` |
| What's more than chance | `evidence` for the counts, `coin` and `verdict` |
| The record, practice, and what a new survey would replace | `record`, `practice` and `loss` |
| Saving | `state/saved_survey`, `state/saved_record` and `state/stored` |
| The patch's clock, and which screen shows | `state/patch_clock` and `state/screens` |
| The screens, and the claims across the whole page | `views/` and `app` |
| The canvases | `paint/` |

A survey is saved as a seed and its answers. So a change to how a plan is generated, even to a
thing's size, would rescore saved surveys, and needs a new storage key in `state/saved_survey`. A
survey under an earlier key isn't offered. A test in plan.tests fails if its seeds give other
surveys. The record holds figures and not answers, so its key stays as it is.

The page uses Stet's look, dialogs, shortcuts, icons, data table and zoomable frame. It leaves out
toasts, since a notice over a patch would disturb a timed search, and tabs, since the results read
as one page. The patch that's being searched isn't zoomable, so that all are searched at one size.
In a second look, the frame's buttons are kept off the patch, and that's tested in twelve windows.

### The tests

A file's own tests are beside it, as plan.tests is beside plan.stet. exposure.tests checks how much
of each object shows, and app.tests plays whole surveys. The other tests that open the page are in
site/src/page_tests.

| To find the page's tests of | Look in |
|-|-|
| Walking a survey | `answers`, `patch_clock` and `keyboard` |
| The results | `results`, `giving_up_times`, `verdicts` and `second_look` |
| The record | `record_screen`, `long_record` and `clearing_record` |
| Practice | `practice_patches` |
| Saving and replacing | `saved_survey`, `saved_record`, `full_storage` and `new_survey` |
| The pictures | `painted_outlines`, `painted_features`, `painted_scenery` and `graphics_reset` |
| Window sizes, and where alerts go | `layout` |

What the tests share is in site/src/helpers. `surveys` makes answers and logbooks, `page` drives a
tab, `pictures` reads a canvas, and `browser_storage` reads and writes what's saved. `tracing` is a
slow model of an outline, and `feature_lines` says what each thing's feature is.

Those two, the helper that finds a close-up's square, the tests' storage keys, the spec functions,
and the shores and numbers in claims all repeat something in the code on purpose. Keep them apart
from it, so that one slip can't change both.

Two scripts drive the built site in Chromium, through test/shared/chromium.mjs. They are
test/shores-look-alike.mjs and slow/graphics-reset.mjs.
