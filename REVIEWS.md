# Reviews

## 2027-01-09, at 0e1f585

I drove the built page in Chromium, by mouse, finger and keyboard. I tried each pace on the real clock, a choice in the middle of a round and a trial, two trials of 20 pairs, keys behind dialogs and with the focus lost, quick double presses, 37 window sizes, Back to a cached page, two tabs starting a route at once, full and blocked storage, a cut-off logbook with no room to set it aside, logbooks of up to 1,200 outings, and the builds from before paces and before trials. I found no bug in choosing, keeping or naming a pace.

### Bugs

**1. One good outing makes the logbook clear length, though every card in it blames length.**
- Input: a climber who is clean on every route up to her span, and skips a ledge on every longer one. She logs nine outings with spans of 5 going up and 4 going down, and then one with 8 and 4. Open the logbook. (I stored these outings directly.)
- Right answer: "Length makes you fall". Every fall was in the longest round of its direction, and no shape ever went worse. Each of the ten cards says so, and after the first nine the logbook says so too, with "Strong sign". SPEC.md is about learning just this.
- What it did: "It's too close to call. Your falls don't point to any one cause yet", and for Length, "No sign", with "Up to 6: 19 of 50" and "Over 6: 1 of 3".
- The same happens after nine outings of 6 and 5 and one flawless one, and after ten outings of 10 and 6. The figures do follow the rule that README.md gives, whose limits warn only of false signs. It seems uncommon: it didn't happen in 200 logbooks of an erratic climber whose level was steady or rose slowly.

**2. In a narrow window that's wider than it's tall, the cliff vanishes.**
- Input: a window of 360 by 350, as in half of a phone's split screen, or 320 by 256, which is 1280 by 1024 at 400% zoom. Press "Start climbing".
- Right answer: a cliff that she can watch and tap, as there is at 320 by 454 and 568 by 232.
- What it did: it shows only the sky, the header and the guide. The cliff is 0 pixels wide, and there's nothing to scroll to. The route is shown unseen, she's told "Your turn", and no ledge can be tapped. At 412 by 390 the cliff is 44 pixels wide, and each ledge's target is 9 by 7.

**3. Slight: a leap is drawn for 0.44 seconds.**
- Input: any route, at any pace.
- Right answer: 0.4 seconds in the air, and her turn as it lands, as TICKET.md and README.md say.
- What it did: at Brisk its last leap ran from 3.83 to 4.28 seconds, and her turn came at 4.23. The leaps start on time. The ticket also says that Steady moves as it did before, so the owner may prefer to change the words.

### Gaps for the owner to decide

I tried each of these, and each could hurt a player.

- **An outing that's played with storage full can be lost after there's room again.** I filled storage, played a round, ended the outing, and saw it in the logbook. I then freed the space and reloaded, and the logbook was empty. She's told that her changes couldn't be saved, but README.md also says that such an outing "is logged once there's room". On a phone the notice covers "Top out" and "Step back" until she dismisses it.
- **An unfinished outing that can't be read is dropped without a word.** With a round finished and the stored text cut short, a reload gave "Start climbing" and no notice. A damaged logbook does get one.
- **A rollback changes what cards say.** The build from before paces, opened after this one, turned an unfinished Brisk round into "Steady pace". When it logged an outing, it also moved a Brisk one ahead of an older Steady one, and that order decides the last ten. The build from before trials dropped an unfinished trial.
- **A tab that was already open on an older build doesn't do what README.md's limits say.** Once this build has been opened, that tab saves nothing and says so. It harms nothing that's stored, but what she plays there isn't kept.
- **A change of pace can feign a sign of length.** A clean round at Gentle and a failed one at Brisk gave "Length makes you fall", with the caveat and "Mixed pace". The logbook's headline names no pace.
- **A reload throws away an answer that's going badly.** I tapped a wrong ledge, reloaded, and climbed the new round cleanly. The card said "You followed the ibex without a single mistake".
- **A route can come back within one outing.** In eight tries at the first round, one tangled route was set twice, so she may get a second look at it.
- **One big slip hides a steady weakness.** Tangled routes went worse in 6 rounds and better in 1, where she topped out after one ledge of a tidy route of ten. Crossings got "No sign", since tidy routes drew more mistakes in all, and the card blamed length.

## 2027-01-09, a second look, at 89a5b52

I drove the built page in Chromium, and looked where the review above didn't. The code hasn't changed since, so its findings stand. Most runs had the page's timers sped up.

I tried storage that fills and is then freed, in one tab and in two, Erase with storage full, zoom and large text on an upright phone, overlapping touches, other keyboard layouts and time zones, dark mode, forced colors, reduced motion, printing, plain HTTP, the screen reader's commentary, a stall of three seconds while the ibex climbs, and sorting and paging 130 outings and 130 trials.

These checks found nothing:
- About 4,000 random actions in two tabs, with room in storage, gave no panic, no wrong mark, and no round lost or logged twice.
- 280 new rounds, 40 of each length, were all matched by my own measurement from the meadow to the summit. None took 0.1 seconds to set.
- Swapped, moved, added, repeated and reversed answers were marked as README.md says. My own sum for a trial's false convictions also gave 5.74%.

### Bugs

**1. After a failed save and a visit to another tab, an outing is logged twice, and later rounds are lost though there's room.**
- Input: in tab A, finish the first round. Fill storage, climb one more route, dismiss the notice, and free the space. In tab B, carry on, finish the round of 5 and end the outing. Close B, and go back to A.
- Right answer: A knows that the outing has ended, and offers "Start climbing", as it does if storage was never full. README.md says that an outing is "logged once, whichever tab ends it". Its limit on full storage only warns that a reload goes back to what was last saved.
- What it did: A still offered "Next route" and "End outing". I fell from its two remaining routes, and ended it there too. After a reload the logbook listed two outings with the very same first round, with tidy spans of 5 and 4, and judged them together as "your last 2 outings". Ending it in A at once also logs it twice.
- A also stops saving its unfinished outings, with no new notice. I pressed "Climb again" there, finished two rounds and reloaded. They were gone, and it offered "Start climbing".
- It's rare, since it needs both full storage and a second tab. With one tab, two outings that I ended while storage was full were each logged once, at my first answer after there was room.

**2. On an upright phone with large text or zoom, the guide covers the lowest ledges during her turn.**
- Input: a phone of 390 by 664 at 200% zoom, which is a window of 195 by 332. Or 320 by 454, with the browser's font size at 24. Press "Start climbing", and wait for "Your turn".
- Right answer: she can see and tap every ledge. Every route starts on the lowest tier.
- What it did: the guide hid that tier, and a tap on the middle of each of its four ledges did nothing, so the route couldn't be followed by finger. The sound button was off the screen too. At 375 by 553 with a font size of 24, one of the four taps missed. This isn't bug 2 above, since the window is upright and the cliff is drawn. At the usual text size no ledge was hidden at 320 pixels wide, going up or down.

### Gaps for the owner to decide

- **Erase removes other pages' data.** I stored the keys `logbook-app:flights` and `logbooks`, as another page on the same host might. "Erase logbook" deleted both. It matters only if the game shares its host.
- **Two taps that overlap are both dropped.** I tapped the right four ledges, but put a second thumb on the third 20 ms before lifting the first from the second. It showed "2 tapped", and topping out gave "2 mistakes", for skipping ledges 2 and 3. A quick player with two thumbs could be marked down for it.
- **A tab whose save to the logbook failed can show a stale logbook.** After there was room again, it left out an outing that another tab had logged, with no notice, until I reloaded. Nothing was lost.
- **A route card can't be printed whole.** It comes out as one page. The print layout is cut off at the height of the window, before "Your routes".
- **Two slight troubles with the keyboard.** On a Russian layout the F key doesn't finish a climb. And at 1280 by 720, Tab in the logbook can put the focus on an outing that's wholly hidden behind the buttons at the bottom.
