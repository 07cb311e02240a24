# Reviews

## 2027-01-09, of 53c226d

I drove the built site in Chromium, with real clicks, keys and a really full storage. I tried double
clicks and a held Enter on the questions that end or replace a survey, two tabs, the Back button,
saved data that was cut short, and a record of 1,000 surveys. I went through all 43 misses of seed
9's full survey, in the results and in practice. The verdicts matched a separate, exact coin rule on
60 splits at its edge, of up to 15,000 tosses. In 3,000 seeds, tried outside the browser, the twins
matched, 62% to 78% of each outline showed, and a mark in the middle of what showed was a find.

### Bug

**1. "Only its pictures will be lost" can throw away a whole survey that's under way.**

- **Input.** Finish a survey. In its results press "Short survey", and leave the question open. In
  another tab press "Full survey" and "Start afresh", answer 30 patches, and close that tab. Go back
  to the first tab, and press "Start afresh".
- **Right answer.** The 30 answers are kept, or the player is first told that they'll be lost.
  README.md has the page say that only the pictures will be lost if the old survey's line is saved,
  and this survey has no line.
- **What it did.** The question still said "The survey that you have now is in your record, so only
  its pictures will be lost", though the page behind it had moved on to the new survey. "Start
  afresh" replaced that survey. Its 30 answers were gone for good, and the record had no line for it.

### For the owner to decide

README.md names each of these gaps. I tried them, and they could hurt a player.

- **A tab can go on losing finished surveys after storage has room again.** End a survey with
  storage full, make room, and end another in a second tab, which you then close. I finished two
  more in the first tab, and its record showed four lines. After a reload it had three. The page
  warns that the record couldn't be saved, but not that a reload at once would save the next ones.
- **A record that can't be read looks like a new one.** With the saved record cut short, the page
  says "Nothing here yet", with no warning, and offers no way to get at the old one.
- **A last answer that couldn't be saved can be given again, knowing the misses.** With storage full
  for the last three patches, I saw the results, made room and reloaded. It offered "Carry on" from
  97 of 100.
- **Looking at the record after every survey often finds a difference that isn't there.** I simulated
  a player who misses 30% in both grounds. Within 20 full surveys, 17% of such players were told at
  least once that their misses differ "by more than chance", and within 50, 24%. The page itself says
  only "1 time in 20", and that no verdict is certain.
- **A time can be wrong without warning.** A patch that was open for 5 s in one window, and then
  waved on in another, was recorded at 0.6 s. One that I scrolled away from for 3 s got 3.7 s.
- **Twins' visible parts aren't equally far from the middle.** The largest difference in the 3,000
  seeds was 72 units, of a patch's 800. The results say "as far from the middle of its patch".

## 2027-01-09, of 44d98a3

I drove the built site in Chromium, looking where the review above didn't. I walked a short survey
by touch in real time, and tried a pace that changes on the way, phones either way up, the second
look, a reset of the browser's graphics, and double clicks in practice. These held: Space and Escape
after a click beside the patch, the patch and its button in view at seven window sizes, blocked
storage, a frozen tab that's woken, and the record's pages. To get a given seed, I put it in the
saved survey. The bug above is still open.

### Bugs

**1. The headline can say the opposite of what the player did, and of the verdict under it.**

- **Input.** Walk seed 6's short survey, and find everything. Wave on each empty patch after 5 s at
  Ferry Landing, 4 s on The Long Flats, 1.5 s at Heron Reach and 2 s in Drowned Village. That's
  someone who speeds up halfway, as after a break.
- **Right answer.** The player gave up sooner where finds were rare: 20% sooner in one half, and 25%
  in the other. This is the comparison that SPEC.md is about, and the page says that its route lets
  practice fall on both kinds of ground.
- **What it did.** The headline was "Where finds were rare, you kept looking 14% longer." Below it
  was "You give up sooner where finds are rare, by more than chance." The bars and the record's line
  gave 3.5 s for rich ground and 4.0 s for sparse. A saved survey with 4 s on each of the first 50
  patches and 2 s on the rest, whatever the ground, got "you kept looking 33% longer".
- **How often.** It takes a large change and a steady hand. I simulated, outside the page, players
  who halve their time at halfway and ignore the ground. If their times vary by 10%, two in three get
  "longer" on a short survey, and almost none "sooner". At 20% it's 19% and 14%.

**2. After the browser's graphics are reset, a blank patch is timed and scored, and later mud looks
different.**

- **Input.** With accelerated canvases, search seed 6 as far as Ferry Landing's patch 4. Reset the
  graphics, as a driver's crash does. I used DevTools' `Browser.crashGpuProcess`. Then wave on.
- **Right answer.** The patch comes back, or is covered with its clock stopped, since README.md times
  it while it's on screen. Later patches look as they would have, since twins are to be equally hard
  and practice is to show a patch as it looked.
- **What it did.** The patch became a plain brown square, and the map went blank. There was no
  warning, and the clock ran on. The results listed the guitar as "Waved on after 9.3 s", for 6 s of
  which it couldn't be seen. The next four patches were smooth, with none of the mud's grit. A pause
  didn't bring that back, and a reload did.

**3. The notice that saving failed can hide the thing that's being searched for.**

- **Input.** On a phone held sideways, 844 by 340, with storage full, walk seed 102's short survey to
  The Long Flats' patch 18.
- **Right answer.** The key shows. SPEC.md wants enough of it exposed to recognize, and README.md
  leaves out toasts because "a notice over a patch would disturb a timed search".
- **What it did.** "Your changes couldn't be saved on this device" lay over the foot of the patch,
  from one patch to the next, and hid all but the top of the key's ring. A tap on the key did
  nothing. When I waved on, it was listed as walked past. After "Dismiss", the same tap was a find.

**4. On a phone, the second look's zoom buttons can hide the thing that was missed.**

- **Input.** In a window 390 by 664, wave on all of seed 118's short survey. In the results, choose
  the rubber duck at Ferry Landing's patch 13.
- **Right answer.** The duck shows in its ring. The page says "Choose one to see its whole patch
  again."
- **What it did.** It ringed the "+" button, and the duck couldn't be seen. At that size, 51 of the
  6,300 things in 300 seeds have their middles under that row of buttons.

### For the owner to decide

- **A double click on "Try another" gives the next missed patch away.** Its second click presses
  "Show me", so the thing is ringed and named before it can be searched for. One on "Show me" skips
  the answer. A survey ignores such a second press, and practice doesn't.
- **A slow start and a tired finish together pass for the ground's effect.** README.md names tired
  spells as a gap. I saved a survey of 3 s a patch, with up to 0.7 s more over the first 14, and up
  to 0.9 s more over the last 29. It got "You give up sooner where finds are rare, by more than
  chance."
- **A tab that couldn't save can replace another tab's survey,** with no question left open. I ended a
  survey with storage full, made room, and answered 5 patches of a new one in another tab. "Start
  afresh" in the first tab warned only about its own survey, and the 5 answers were lost. Whoever
  mends the first review's bug should try this too.
