# Reviews

## 2027-01-08, at b664490: removing a trip

One bug, which needs full storage. The rest is for the owner to decide.

### What was tried

The built page was driven in headless Chromium, by mouse, touch and keys. "The four trips" are the ticket's.

- **Removing:** the four trips as played, declining, Escape, a click outside, a reload while the question waits, double clicks and taps, a held Enter, and a sorted last page that empties. Two tabs emptied a logbook of 56 trips at random, with both questions waiting, and matched a model for all 38 rounds.
- **Storage:** full, cleared, unreadable, started over in another tab, and saved by the previous version's build. With 25,000 trips and 2,000 earlier removals, the logbook opened in 0.3 s and a removal took 0.6 s.
- **The map:** 12-bend trips and practice, at every halt in seven windows. No name covered the stretch, and the top bar never covered the real route.
- **The rest:** odd `?cave=` values, pausing, letting go outside the dial, and 21,600 steady habits on 1,200 caves of 2, 3 and 12 bends. None was told the opposite habit.

### Bugs

**1. Once the notice has been dismissed, removals and trips that can't be saved are lost without a word.**

- **Input:** Begin with the four trips, and fill the site's local storage to its quota with another key. Open `/?cave=20`, climb down, and give straight behind, level and 10 m at both halts. The page says "Your changes couldn't be saved on this device." Press Dismiss. Open the logbook, press Remove on trip 1, and say yes.
- **Right answer:** The page says that this wasn't saved. README.md has "If a removal can't be saved, the page says so", and the ticket has the trip gone "also after a reload".
- **What it did:** The row went, and there was no notice, even 15 s later. After a reload, trip 1 was back and the average was 57%. A second trip after Dismiss wasn't saved either, also with no notice.

### For the owner to decide

1. **A tab whose save has failed can part ways with the others.** After the failed trip in bug 1, make room, and pass `/?cave=12` in a second tab. The first tab still says 3 bends where the second says 4, and lacks that trip. A removal in the first tab then isn't saved, though there's room. The second tab's work is kept. Should the first tab catch up, or say to reload?
2. **One cave number can give the same passage at two lengths.** At a length of 4, open `/?cave=11` and practice 3 bends. Halt 2's answer is 93° right, 39° up and 8 m. Reload and climb down: there's no notice, the trip counts, and its first halt has that very answer. Of caves 0 to 299, 42 share that halt at 3 and 4 bends, and 56 at 5 and 6. The last halt still has to be earned. README.md makes a cave its number with its bends, so this is within the rules. Should it count?
3. **A yes can silently remove nothing, if a tab still runs the previous version.** Remove trip 1 of the four, and press Remove on the new trip 1. Finish a trip in the old tab, and then say yes. The trip stays, and nothing is said. README.md names this gap.
4. **Two yeses at the same instant lose one removal.** With trips 1 and 3 chosen in two tabs, one of them stayed in five tries of five, with no notice. At 100 ms apart, both always went. The owner has accepted this for finished trips, and it now goes for removals too.
5. **A strong habit can be taken for none.** In `/?cave=62` at 2 bends, someone who feels turns at 140% points 106° right, and is told that a 90° bend felt like 89°. That's the benefit of the doubt that the owner accepted, and it came up in 9 of 4,800 steady habits at 2 and 3 bends. Such a trip also goes into the average.
6. **On an upright phone, the top bar can hide names on the map.** At 320x480, play `/?cave=7` at 12 bends with 150° right, 15° up and 20 m at each halt. "Halt 2" and "Halt 3" are under the bar. At 360x640, "Nearest fit" is, with halt 1 chosen. The ticket's 320x256 is clear.
