# Reviews

## 2027-01-09, of 53c226d

I drove the built site in Chromium, with real clicks, keys and a really full storage. I tried double
clicks and a held Enter on the questions that end or replace a survey, two tabs, the Back button,
saved data that was cut short, and a record of 1,000 surveys. I went through all 43 misses of seed
9's full survey, in the results and in practice. The verdicts matched a separate, exact coin rule on
60 splits at its edge, of up to 15,000 tosses. In 3,000 seeds, tried outside the browser, the twins
matched, 62% to 78% of each outline showed, and a mark in the middle of what showed was a find.

### Bug

**1. "Only its pictures will be lost" can throw away a whole survey that's under way.**

- **Input.** Finish a survey. In its results press "Short survey", and leave the question open. In
  another tab press "Full survey" and "Start afresh", answer 30 patches, and close that tab. Go back
  to the first tab, and press "Start afresh".
- **Right answer.** The 30 answers are kept, or the player is first told that they'll be lost.
  README.md has the page say that only the pictures will be lost if the old survey's line is saved,
  and this survey has no line.
- **What it did.** The question still said "The survey that you have now is in your record, so only
  its pictures will be lost", though the page behind it had moved on to the new survey. "Start
  afresh" replaced that survey. Its 30 answers were gone for good, and the record had no line for it.

### For the owner to decide

README.md names each of these gaps. I tried them, and they could hurt a player.

- **A tab can go on losing finished surveys after storage has room again.** End a survey with
  storage full, make room, and end another in a second tab, which you then close. I finished two
  more in the first tab, and its record showed four lines. After a reload it had three. The page
  warns that the record couldn't be saved, but not that a reload at once would save the next ones.
- **A record that can't be read looks like a new one.** With the saved record cut short, the page
  says "Nothing here yet", with no warning, and offers no way to get at the old one.
- **A last answer that couldn't be saved can be given again, knowing the misses.** With storage full
  for the last three patches, I saw the results, made room and reloaded. It offered "Carry on" from
  97 of 100.
- **Looking at the record after every survey often finds a difference that isn't there.** I simulated
  a player who misses 30% in both grounds. Within 20 full surveys, 17% of such players were told at
  least once that their misses differ "by more than chance", and within 50, 24%. The page itself says
  only "1 time in 20", and that no verdict is certain.
- **A time can be wrong without warning.** A patch that was open for 5 s in one window, and then
  waved on in another, was recorded at 0.6 s. One that I scrolled away from for 3 s got 3.7 s.
- **Twins' visible parts aren't equally far from the middle.** The largest difference in the 3,000
  seeds was 72 units, of a patch's 800. The results say "as far from the middle of its patch".
