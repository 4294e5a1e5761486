# Reviews

## 2027-01-08, at b664490: removing a trip

One bug, which needs full storage. The rest is for the owner to decide.

### What was tried

The built page was driven in headless Chromium, by mouse, touch and keys. "The four trips" are the ticket's.

- **Removing:** the four trips as played, declining, Escape, a click outside, a reload while the question waits, double clicks and taps, a held Enter, and a sorted last page that empties. Two tabs emptied a logbook of 56 trips at random, with both questions waiting, and matched a model for all 38 rounds.
- **Storage:** full, cleared, unreadable, started over in another tab, and saved by the previous version's build. With 25,000 trips and 2,000 earlier removals, the logbook opened in 0.3 s and a removal took 0.6 s.
- **The map:** 12-bend trips and practice, at every halt in seven windows. No name covered the stretch, and the top bar never covered the real route.
- **The rest:** odd `?cave=` values, pausing, letting go outside the dial, and 21,600 steady habits on 1,200 caves of 2, 3 and 12 bends. None was told the opposite habit.

### Bugs

**1. Once the notice has been dismissed, removals and trips that can't be saved are lost without a word.**

- **Input:** Begin with the four trips, and fill the site's local storage to its quota with another key. Open `/?cave=20`, climb down, and give straight behind, level and 10 m at both halts. The page says "Your changes couldn't be saved on this device." Press Dismiss. Open the logbook, press Remove on trip 1, and say yes.
- **Right answer:** The page says that this wasn't saved. README.md has "If a removal can't be saved, the page says so", and the ticket has the trip gone "also after a reload".
- **What it did:** The row went, and there was no notice, even 15 s later. After a reload, trip 1 was back and the average was 57%. A second trip after Dismiss wasn't saved either, also with no notice.

### For the owner to decide

1. **A tab whose save has failed can part ways with the others.** After the failed trip in bug 1, make room, and pass `/?cave=12` in a second tab. The first tab still says 3 bends where the second says 4, and lacks that trip. A removal in the first tab then isn't saved, though there's room. The second tab's work is kept. Should the first tab catch up, or say to reload?
2. **One cave number can give the same passage at two lengths.** At a length of 4, open `/?cave=11` and practice 3 bends. Halt 2's answer is 93° right, 39° up and 8 m. Reload and climb down: there's no notice, the trip counts, and its first halt has that very answer. Of caves 0 to 299, 42 share that halt at 3 and 4 bends, and 56 at 5 and 6. The last halt still has to be earned. README.md makes a cave its number with its bends, so this is within the rules. Should it count?
3. **A yes can silently remove nothing, if a tab still runs the previous version.** Remove trip 1 of the four, and press Remove on the new trip 1. Finish a trip in the old tab, and then say yes. The trip stays, and nothing is said. README.md names this gap.
4. **Two yeses at the same instant lose one removal.** With trips 1 and 3 chosen in two tabs, one of them stayed in five tries of five, with no notice. At 100 ms apart, both always went. The owner has accepted this for finished trips, and it now goes for removals too.
5. **A strong habit can be taken for none.** In `/?cave=62` at 2 bends, someone who feels turns at 140% points 106° right, and is told that a 90° bend felt like 89°. That's the benefit of the doubt that the owner accepted, and it came up in 9 of 4,800 steady habits at 2 and 3 bends. Such a trip also goes into the average.
6. **On an upright phone, the top bar can hide names on the map.** At 320x480, play `/?cave=7` at 12 bends with 150° right, 15° up and 20 m at each halt. "Halt 2" and "Halt 3" are under the bar. At 360x640, "Nearest fit" is, with halt 1 chosen. The ticket's 320x256 is clear.

## 2027-01-08, at 4fda7c1: the ride, aiming, practice and the map

One small bug, in the map's names. No score, route length or saved trip was found wrong. The code hasn't changed since the review above, so its bug is still open.

### What was tried

The built page was driven in headless Chromium, and the rules through `stet eval`. "At 7 bends" means that `{"bends":7,"log":[]}` was saved as `progress`.

- **Controls:** the sliders' ends, dragging past straight up and down, the dial, pinching, arrow keys on the map, and P on every kind of ride. Practice, Point, Ride on, Ride it again and Results were each pressed twice, in nine windows. The logbook was sorted both ways by each of its five figures, with ties and blanks.
- **Windows:** the first screen, aiming, an answer, a trip's results and the logbook, in eleven windows with a touch screen's larger controls, and in five with a 24-pixel default font. Every control could be reached.
- **Caves:** 5,500 digs across all lengths, 3,000 more at 12 bends, and the highest numbers. All finished. The costliest of the 3,000, cave 783, set out in 0.6 s, and practice's answers for it scored 100 and 100 on an ordinary trip. In 192 views from eight halts, looking all around, no more than 0.2% of the canvas was left unpainted.
- **Practice's habit:** 2,030 steady habits from 50% to 150%, on 290 caves of 2, 3, 7 and 12 bends. Each was named, to within 12 points.
- **Saved work:** storage that the browser blocks, six unreadable logbooks, two in a row (both texts were kept), erasing a logbook and putting it back, starting over in another tab during a trip, and coming Back to a halt whose cave another tab had since finished (it didn't count).

### Bugs

**1. An ordinary trip's map can put one halt's name on another halt.**

- **Input:** At 7 bends, in a phone's 390x664 window, open `/?cave=5` and climb down. Give 139° right, 28° up and 21 m, then 155° left, 16° up and 36 m, and then 37° left, 27° up and 27 m. That's a steady habit of 70%. Let the map settle.
- **Right answer:** Three dots, each with its own name. The names are how a player matches the halts in the results to the route, which SPEC.md has revealed "in order".
- **What it did:** "Halt 3" is written across halt 1's dot, and hides it. Halt 3's own dot, 30 pixels below, has no name by it. Read along the route from the cellar, the names go 1, 3, 2. Zooming in puts them right.
- **Also:** At 844x340, play `/?cave=7` at 7 bends with 150° right, 15° up and 20 m at each halt. "Halt 3" stands just over halt 1's dot, where "Halt 1" belongs, and "Halt 1" floats above it. Caves 0 to 23 were each played at 7 bends, exactly and at 70%. A name was over 10 pixels nearer to another halt's dot than to its own in 10 of those 48 trips at 844x340, 5 at 390x664, and 1 at 1366x650.

### For the owner to decide

1. **If the browser's graphics process restarts, the map goes blank.** With the results showing, I crashed that process on purpose. The map was still empty 10 s later, and came back only when it was turned. Should it come back by itself?
2. **Starting over by keyboard leaves nothing focused.** After Erase, the logbook stays open, and no control has the focus. Tab gets to Close, and Escape works. The ticket asked for the focus to stay in the logbook only after a removal. Should that go for erasing too?
3. **On small phones, the aiming panel covers the arrow in the cave.** At 568x320 and 320x480 by touch, it's only a faint shape behind the sliders. The dial shows the turn, but the tilt is then just a slider and its figure. Is that enough?
