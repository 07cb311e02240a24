# Anything in the Mud

The reservoir is empty, and you're the volunteer who checks its bed for lost things, from keys to an
entire car. Some shores are rich and others almost bare. At the end you see everything that you
walked past, and whether your eye gave up sooner where finds were rare. A record adds up your
surveys, and says what's more than chance.

It's a web page written in Stet, and drawn on 2D canvases. Stet's pages are experimental, and this
one has only been tried in Chromium.

    stet run --watch    # serves it at http://127.0.0.1:8080, and needs Node 22.15 or later
    stet test --scripts # runs the tests and test/'s script, and needs Chromium
    stet prove          # proves the claims
    stet release        # writes the site to site/dist

One check takes a minute or two, so the gate leaves it out. Run it after changing a canvas:

    stet build && SITE=site/tmp/site slow/graphics-reset.mjs

## How to play

Try the practice patch, and then choose a survey of 100 or 240 patches. Click or tap what you find,
or press **Wave on** (Space). The arrow keys aim and Enter marks, and Escape pauses. If you tab to a
button, Space presses that one.

- You walk four shores: rich, sparse, sparse and rich. Half of a rich shore's patches hold
  something, and about one in twelve of a sparse one's.
- You get one answer for each patch. A mark on plain mud uses it up, and is a miss if the patch held
  something. Misses are kept from you until the end.
- A patch is timed from when it's on screen. Pausing, leaving the tab or reloading covers it and
  stops its clock, but scrolling away doesn't. An answer in its first 0.3 s is taken for a stray
  second press, and ignored.
- If the browser's graphics are reset, a patch's picture is lost, and that pauses the survey too.
  Every picture is painted again once they're back. Until then a practice patch is covered, and takes
  no mark.
- The browser keeps one survey, so you can come back to it. From a pause you can also finish early.
- If your survey can't be saved, the heading of every screen says so at once, until a save works.
  That takes the progress bar's place in a survey, so the patch and its buttons stay where they are.
- A new survey asks first if it would replace one that has answers. The question is about the survey
  that's really saved, and says how many patches are checked if that's under way. A tab that couldn't
  save warns of its own survey as well.
- If what you'd lose has changed by the time you say yes, nothing is replaced and you're asked again.
  That's when another tab has answered a patch, ended the survey, put one with answers in its place
  or cleared its line. If there's no longer anything to lose, the new survey just begins.

## Practice

The home screen has a patch to practice on, which takes any number of marks. Its thing isn't named
or ringed until you find it or press **Show me**.

- Once the saved survey has ended, the patches that you missed in it come first, in the order that
  you met them and just as they lay. That includes any where you marked plain mud and there was
  something to find. The caption says where each was. The usual patches follow, from the anchor on.
- **A survey that's under way offers none,** since its misses are kept from you until the end.
- **Practice on these,** under "Everything you walked past", opens the home screen at the first.
- **A double click counts as two presses here,** though not in a survey. So one on **Try another**
  also presses **Show me**, and gives the next patch away.
- Practice saves nothing, and changes nothing in your survey, its results or your record. It starts
  from the first patch again after a reload, or when you come back to the home screen.
- It also starts over whenever the misses on offer change, as when another tab ends the saved survey
  or replaces it. With none on offer before or after, it stays where it is.
- A tab that couldn't save its survey has the only copy, so it keeps both the results and their
  practice patches until it's reloaded, even if another tab starts afresh.

## The two times before giving up

The headline, the bars, the figures and the record all use the same two times, one for each ground.

- A survey has two halves: Ferry Landing with The Long Flats, and Drowned Village with Heron Reach.
  A half counts if each of its shores has at least three empty patches that were waved on.
- A ground's time is the average of its shores' medians for waving those on, over the halves that
  count. The average is rounded down to a millisecond, and the medians aren't rounded before that.
- If neither half counts, it's the median of all that ground's empty patches that were waved on.
- **Older lines in the record keep their figures,** which are always that last kind of median, since
  a line doesn't hold its survey's answers. The line of the survey that's still saved is brought up
  to date as the page opens, so it agrees with its results.

## Your record

**Your record** is reached from the home screen and the final survey. Each survey that ends, at its
last patch or early, gets one line, numbered from 1, oldest first and 25 to a page. Above the lines
are their totals, two verdicts on all of them together, and a chart of the two times.

- A survey that's under way, or replaced before it ends, adds nothing. One that was saved before
  there was a record gets its line if or when it has ended.
- The browser keeps the record apart from the saved survey, so its lines and verdicts outlast that.
- If a survey's line is saved, the question before a new survey says that only its pictures will be
  lost.
- **Clear the record** asks first, and leaves the saved survey alone. A cleared line never returns.
  For that, the browser still keeps each cleared survey's seed and the time of its first answer,
  which are what tell one survey from another.
- If the record can't be saved, the page says so, and doesn't promise that a line is kept. It tries
  again at each answer and new survey. It won't save over what another tab has saved meanwhile, so
  then it goes on failing, and saying so, until it's reloaded.
- A survey can end twice, if its end couldn't be saved or two tabs answer its last patch at once. It
  still has one line, with the later figures.
- A record that can't be read shows as empty. At the next save it's set aside, as `record.unread`.

## What's more than chance

The final survey gives two verdicts on that survey alone. The record adds up each count over its
surveys, keeping the halves apart, and then applies the same rules.

**The coin rule.** Two counts differ by more than chance if a fair coin, tossed as many times as
their sum, would split at least that unevenly, either way, less than 1 time in 20. So 6 to 0 and
61 to 39 do, and 5 to 0 and 60 to 40 don't.

**Misses.** Count the pairs of test objects that were missed only in sparse ground, and those missed
only in rich. If they differ by more than chance, you miss more in that ground. Otherwise it could
be chance.

**Pace.** In each half of the survey, take the sparse shore's median time for waving on an empty
patch. Count the rich shore's empty patches that were waved on after longer than that, and after
less. A tie counts for neither. Times are compared in milliseconds, and this median isn't rounded. A
half counts nothing here unless at least 10 of its sparse shore's empty patches were waved on.

You give up sooner where finds are rare if "longer" wins by the coin rule in both halves, and you
keep looking longer there if "less" does. Otherwise it could be chance or practice.

**These rules treat patches as independent, so no verdict is certain.** A tired or distracted spell
slows a whole run of patches, and the rules count each of them as fresh evidence.

**A slow start with a tired finish can pass for the ground's effect.** Rich ground comes first and
last, so together they look like giving up sooner in sparse ground, in both halves.

**Checking the record after every survey makes it likelier that chance will pass for a difference.**
The 1 in 20 is for a single look, and the rules make no allowance for more. Over many surveys, a
player with no real difference is likelier than that to see "more than chance" at some point.

## The rules that it keeps

Three limits apply to all of them:

- **What's on screen is only tested.** The proofs cover what's worked out, and not the words, tables,
  charts and pictures that show it.
- **Saving is only tested,** with reloads, a second tab and full storage. Storage has no lock, so if
  two tabs save within a few milliseconds, an answer or a change to the record may be lost.
- **A proof "across the whole page"** relies on Stet's experimental model of a page.

**Each patch holds one target or none.** A patch's type has room for no more.

**Every answer is recorded once.** It's proved that a survey takes an answer just when it's for the
patch that's next, that it never changes or drops one, and that it takes none after it has ended.
It's proved that it adds up the times that it's given for a patch, before and after a pause, and that
it ends only at its last patch or when it's finished early.

Across the whole page, it's proved that no answer is taken that's timed at under 0.3 s, and that
finishing early needs a yes.

These are only tested:

- The page passes on the right answer and time, through double clicks, held keys and slow frames.
- A patch's clock starts once it's on screen. The proof says only that it waits for a frame.
- Misses stay hidden until the end.

If two windows show the same patch, only the time in the first to pause or answer is kept.

**No survey with answers is replaced until you've been told truly what you'll lose, and said yes.**
It's proved that the surveys to warn of hold every answer of this tab's survey and of the saved one.
Across the whole page, it's proved that a new survey begins only after the page has found nothing to
lose, or after a yes to its warning of what it found. It's only tested that it reads storage rightly,
that the warning's words are true, and that it looks again after the yes.

**You're never timed or scored on a patch while it's blank or under a notice.** That's only tested.
The script in slow/ crashes Chromium's graphics in a search and on each screen, and compares every
picture before and after. The clock stops when the browser reports the loss, which took about 20 ms
there. The notice that saving failed is tested to be clear of the patch in twelve windows. Stet's own
notices, such as a panic's, go in the same place, or below a second look. That was only tried by hand.

**Rich and sparse shores use matched test objects.** It's proved that each test object's twin is in
the other kind of ground and is the same thing, with the same size, angle and burial, and with its
center as far from the middle of its patch. It's proved that the report pairs only such twins, and
that every patch's scenery has the same number of stones and branches. A rich shore's other objects,
and the car, have no twins and are left out of the misses compared. Twins are matched by their
centers, counting what's buried, so what shows of them needn't be equally far from the middle.

It's only tested that the shores are as rich as is said above, that half of the pairs are met in
rich ground first, that the clutter is painted, and that twins are painted equally plainly. A script
tests that the same mud looks the same on screen on every shore, styles and all, at three window
sizes.

**Enough of an object shows to recognize it.** That's taken to mean 60% to 80% of its outline, along
with the feature that gives it away, such as a key's teeth. The outline is the whole edge between a
thing and the ground, as its washed picture draws it, leaving out its shadow. The edge of a hole
counts, and a line with the thing on both sides doesn't. The percentage in the final survey is of
that edge, by length, and **measuring may be off by 3 points at most.**

An outline is measured at 400 points. It's proved that at least 60% of them are above the mud, along
with the points that mark the feature, and that all 400 are inside the patch. It's proved that the
circle round each stone, and each joint of a branch, is clear of the points that show. The 80% is
checked at every burial, and a thing that shows too much is posed again.

The proofs stop at those points, and take the geometry that places them and measures distances on
trust. These are only tested:

- The points give the same percentage as a separate tracing of the edge.
- Each thing's feature shows at 20 points along it, in 2,000 burials of each. showing.tests says
  what the feature is. An anchor's is its crown, so a fluke may be buried, and a fork's is its tines,
  so most of its handle may be. In under 1 burial in 1,000, the root of a teapot's spout or a tip of
  a sword's guard is a unit or two under.
- A guitar's feature is its head, its neck and the whole of its sound hole. All three show, right
  round their edges, in 2,000 burials.
- A stone stays inside its circle, and a branch is clear between its joints.
- Each thing is painted where it's measured, and goes under the mud within about 4 units of the
  measured level, on a patch that's 800 across. That's one pose of each, in its patch and close-up.
- Each thing's feature is there in both of those pictures. One that's drawn inside the outline
  stands out from what's round it, in three poses of each. Those are a watch's hands, a duck's eye,
  a guitar's sound hole and a car's windscreen.

The 60% was chosen by eye, and not by a trial with people.

**A buried car looks like a car.** Its windows, door and wheels stand out from its body wherever
they're above the mud. That's only tested, on seven cars, each in its patch and its close-up.

**A buried guitar's sound hole is dark and round,** with no smears or strings across it, while the
rest of the guitar is muddy. That's only tested, on six guitars, each in its patch and its close-up.

**A find is a mark on or just beside what shows.** It's proved that a mark within 24 units, both
across and down, of a point of the outline that shows is a find. It's also proved that every find is
that near to a point that shows, on the outline or on a grid inside it. It's only tested that the grid
lies on the thing and covers it, so that a mark in the middle of a car counts.

**The report is true to what happened.** These are proved:

- Every object passed is listed as either found or missed, and an empty patch never is.
- However early a survey ends, each pair whose two patches were passed is compared, just once.
- Each ground's counts and times come from its own patches, and its misses from test objects alone.
- The two times before giving up follow the rule above. Each other time is the median of those that
  it sums up.
- The headline compares the two grounds' times before giving up. It's "about as long" just when the
  change rounds to under 10%, and otherwise has the right direction and the nearest percent. It makes
  no comparison only if a time is missing, or the rich ground's is 0.
- A survey's headline never points the opposite way to its verdict on pace. It may still say "about
  as long" above a verdict of more than chance, if the change is steady but small.

The headline doesn't say whether a change is more than chance. The verdicts below it do.

A survey has only 6 or 12 pairs, so it's a demonstration and not a measurement. The report says so,
and gives your result even when it goes against the usual one.

**A patch that you're told you missed is one that you did miss, just as it lay.** It's proved that a
survey offers nothing for practice while it's under way, and then just the misses that its results
list, in the order that you met them. Each is a patch of that survey that you answered, and held
something that you didn't find. It's proved that each comes up once, before the usual patches.

It's only tested that the patch looks as it did in the survey, that its caption gives the right
place, and that practice starts over when another tab changes the misses.

**Practice changes nothing in your survey, its results or your record.** Both are kept in the
browser's storage, and it's proved that the code for a practice mark, **Show me** and **Try another**
never uses that. It's only tested that the page runs no other code for them, and that **Practice on
these** changes nothing either.

**Each survey that ends is in the record just once, until it's cleared.** These are proved:

- A line can be made just when its survey has ended, and it has the same figures as the results.
- Entering a line adds it, unless it was cleared before, and changes no other survey's.
- No survey has two lines, and a cleared line is never taken back.
- Across the whole page, **Clear the record** needs a yes.

It's only tested that the page enters each line, and keeps those that it has. While the record can't
be saved, closing or reloading the page may lose its new lines.

**A difference is called more than chance just when the rules above say so.** It's proved that the
coin rule is worked out exactly, for counts of any size, and that each verdict follows from its
counts just as those rules say, in both directions. It's proved that a survey's counts are those
that the rules describe, and that the record's totals are the sums of its lines.

## The code

Everything is in site/src, but for the scripts in test/ and slow/.

| | |
|-|-|
| The rules | `burial`, `target`, `plan`, `logbook`, `findings`, `verdict`, `coin`, `evidence`, `record`, `loss` and `practice`, which have most of the claims |
| The world | `things`, `figures`, `edge`, `pose`, `route`, `scenery`, `cracks` and `reservoir` |
| The state | `session`, and `archive` for the record |
| The canvases | `paint/` |
| The screens | `app` and `views/` |

A survey is saved as a seed and its answers. So a change to how a plan is generated, even to a
thing's size, would rescore saved surveys, and needs a new storage key in `session`. A survey
under an earlier key isn't offered. A test in plan.tests fails if its seeds give other surveys. The
record holds figures and not answers, so its key stays as it is.

The page uses Stet's look, dialogs, shortcuts, icons, data table and zoomable frame. It leaves out
toasts, since a notice over a patch would disturb a timed search, and tabs, since the report reads
as one page. The patch that's being searched isn't zoomable, so that all are searched at one size.
In a second look, style.css moves the frame's buttons off the patch, and that's tested in twelve
windows.
