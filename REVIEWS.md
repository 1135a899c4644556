# Reviews

## 2027-01-09, at 0e1f585

I drove the built page in Chromium, by mouse, finger and keyboard. I tried each pace on the real clock, a choice in the middle of a round and a trial, two trials of 20 pairs, keys behind dialogs and with the focus lost, quick double presses, 37 window sizes, Back to a cached page, two tabs starting a route at once, full and blocked storage, a cut-off logbook with no room to set it aside, logbooks of up to 1,200 outings, and the builds from before paces and before trials. I found no bug in choosing, keeping or naming a pace.

### Bugs

**1. One good outing makes the logbook clear length, though every card in it blames length.**
- Input: a climber who is clean on every route up to her span, and skips a ledge on every longer one. She logs nine outings with spans of 5 going up and 4 going down, and then one with 8 and 4. Open the logbook. (I stored these outings directly.)
- Right answer: "Length makes you fall". Every fall was in the longest round of its direction, and no shape ever went worse. Each of the ten cards says so, and after the first nine the logbook says so too, with "Strong sign". SPEC.md is about learning just this.
- What it did: "It's too close to call. Your falls don't point to any one cause yet", and for Length, "No sign", with "Up to 6: 19 of 50" and "Over 6: 1 of 3".
- The same happens after nine outings of 6 and 5 and one flawless one, and after ten outings of 10 and 6. The figures do follow the rule that README.md gives, whose limits warn only of false signs. It seems uncommon: it didn't happen in 200 logbooks of an erratic climber whose level was steady or rose slowly.

**2. In a narrow window that's wider than it's tall, the cliff vanishes.**
- Input: a window of 360 by 350, as in half of a phone's split screen, or 320 by 256, which is 1280 by 1024 at 400% zoom. Press "Start climbing".
- Right answer: a cliff that she can watch and tap, as there is at 320 by 454 and 568 by 232.
- What it did: it shows only the sky, the header and the guide. The cliff is 0 pixels wide, and there's nothing to scroll to. The route is shown unseen, she's told "Your turn", and no ledge can be tapped. At 412 by 390 the cliff is 44 pixels wide, and each ledge's target is 9 by 7.

**3. Slight: a leap is drawn for 0.44 seconds.**
- Input: any route, at any pace.
- Right answer: 0.4 seconds in the air, and her turn as it lands, as TICKET.md and README.md say.
- What it did: at Brisk its last leap ran from 3.83 to 4.28 seconds, and her turn came at 4.23. The leaps start on time. The ticket also says that Steady moves as it did before, so the owner may prefer to change the words.

### Gaps for the owner to decide

I tried each of these, and each could hurt a player.

- **An outing that's played with storage full can be lost after there's room again.** I filled storage, played a round, ended the outing, and saw it in the logbook. I then freed the space and reloaded, and the logbook was empty. She's told that her changes couldn't be saved, but README.md also says that such an outing "is logged once there's room". On a phone the notice covers "Top out" and "Step back" until she dismisses it.
- **An unfinished outing that can't be read is dropped without a word.** With a round finished and the stored text cut short, a reload gave "Start climbing" and no notice. A damaged logbook does get one.
- **A rollback changes what cards say.** The build from before paces, opened after this one, turned an unfinished Brisk round into "Steady pace". When it logged an outing, it also moved a Brisk one ahead of an older Steady one, and that order decides the last ten. The build from before trials dropped an unfinished trial.
- **A tab that was already open on an older build doesn't do what README.md's limits say.** Once this build has been opened, that tab saves nothing and says so. It harms nothing that's stored, but what she plays there isn't kept.
- **A change of pace can feign a sign of length.** A clean round at Gentle and a failed one at Brisk gave "Length makes you fall", with the caveat and "Mixed pace". The logbook's headline names no pace.
- **A reload throws away an answer that's going badly.** I tapped a wrong ledge, reloaded, and climbed the new round cleanly. The card said "You followed the ibex without a single mistake".
- **A route can come back within one outing.** In eight tries at the first round, one tangled route was set twice, so she may get a second look at it.
- **One big slip hides a steady weakness.** Tangled routes went worse in 6 rounds and better in 1, where she topped out after one ledge of a tidy route of ten. Crossings got "No sign", since tidy routes drew more mistakes in all, and the card blamed length.
