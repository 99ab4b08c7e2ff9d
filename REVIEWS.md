# Reviews

## 2027-01-09, at 55ad9b8
I ran the built page in Chromium, with a software GPU and emulated touch. No real phone was tried. I found three bugs, all on phones, and none in the ground's rules, the stars or the records.

### Bugs, worst first
1. **On a phone, the rescue list hides the wreck.**
   - Input: open the page at 390 by 844, skip to site 7, and let the foreman build out to Mabel and hook her, at 1:15.
   - Right: the player can see the machine that they've come to fetch, since the causeway has to be aimed at it.
   - Seen: she's wholly under the rescue list at the start, and still there when she's hooked, so the chain runs off under the panel. At 360 by 640 she's hidden as she's hooked too. At 844 by 390 the list also covers the front half of Gus, and the end of the causeway. Zoom shows her once Gus is beside her. From site 7 on, two sites in three have their wreck this far out.
2. **While one finger drives, the buttons ignore another.**
   - Input: on a touch screen, with a wreck on the chain, keep a finger on the ground. Tap Unhook, Raise or Survey with a second finger.
   - Right: the button works, as its key does while an arrow is held. README.md says that keys and fingers work the controls "alone or together", and a phone has no other way to work the blade or the chain.
   - Seen: nothing happens. The chain stays hooked, the blade stays level and the survey stays off. With the first finger lifted, the same tap unhooks.
3. **On a phone that's held sideways, the notice covers the advice and the rescue list.**
   - Input: open the page at 640 by 360, watch for a few seconds, and switch the foreman off.
   - Right: the notice and the advice both show whole, as the ticket's case 7 asks of the same phone held upright.
   - Seen: for the notice's five seconds the advice reads "Push gravel into the bog, a", and three of the four machines' rows are covered. They overlap at 568 by 320, 667 by 375, 844 by 340 and 844 by 390 too.

### For the owner to decide
README.md or the author's note allows each of these, but a player could mind.
- **A forgotten tab can replace a longer saved job, unasked.** "The last job saved is the one kept" allows all three ways that I saw:
  - Leave tab A to the foreman. Play for 1:00 in tab B, and close it. Click once on A's ground, as one might to focus the window. Within four seconds the save is A's fresh job, and B's is gone.
  - Open tab B while A's job is at 0:01. Play on in A to 1:05, and close it. B still says "Your job is back as you left it", and its question offers to lose "all 0:01 of the work". Touching a control there saves its job over the one at 1:05.
  - Leave a job at 0:05 in tab A. In tab B, skip that job, play site 2 to 1:01, and close B. Then close A without looking at it. The save is now the job that was skipped, and site 2's is gone.
- **Taking over before 0:30 doesn't always start afresh,** though the ticket makes no exception. Press an arrow, then F, then an arrow again. The job goes on, earns no stars, and restarting it asks about a causeway. The author chose this so that a player's job is never lost unasked.
- **The page can say two opposite things at once.** Take over early with an arrow, and press F. "This job can earn stars" stays for the rest of its five seconds, along with "it earns no stars".
- **Taking over can wipe a verdict without warning.** The foreman wins site 619 at 0:27, and pressing 2 then starts it afresh. The advice said only "Everyone is out."

### Tried, with nothing found
- Taking over early, and around the help and the logbook, with Tab, Caps Lock and a notice showing. Winning while the chain's button has the focus. Skipping 25 sites quickly.
- Double clicks and double taps on the logbook's tiles that lie under "Go there". The second press is ignored, so the job is kept.
- Eighteen altered saves, with huge numbers, deep nesting or half of the text missing, and three odd records. A browser that refuses storage. A reload in mid-tow, which gave back the same save byte for byte.
- All 3,005 layouts begin with no gravel laid, their wrecks on soft ground and the other machines on firm ground.
- 300 games of random driving, hand-overs, restarts and choices. All 7,968 saves from them passed the checks and read back the same.

### What's called proved
In a scratch copy I made two slips, and game.stet's claims were still proved. One stopped the clock whenever the player let go of the controls. The other had a blade key restart the foreman's job after 0:30. The program has neither fault, but README.md didn't say that those rules are only tested.

## 2027-01-09, at 7bbd207
This second review looked where the first didn't: at handing back to the foreman, at what follows a win, at long runs, and at the advice panel. I ran the built page in Chromium, with a software GPU and emulated touch, and a native build of the same rules for the counts over many sites. No real phone was tried. I found three more bugs, all small, and none that loses a job or a record.

### Bugs, worst first
1. **On a phone, the advice hides the machine that's being driven.**
   - Input: open the page at 390 by 844, and take over at 0:31. Back straight off the causeway for 3.6 seconds, to get behind the heap for another load.
   - Right: the player can see their own machine, and which way it faces, as they line up a push.
   - Seen: Gus is wholly under the advice, and the camera doesn't bring him out. On an aided job the panel is four lines tall, and covers nearly all the ground between the heaps and the fence. It's the same at 390 by 664 and 360 by 640.
2. **On a phone that's held sideways, the advice covers the rescue list,** with no notice showing.
   - Input: open the page at 640 by 360, and watch the foreman.
   - Right: both can be read.
   - Seen: the advice lies over the rows of Mabel, Gus and Dot, so the list's only wreck can hardly be read. At 667 by 331, on an aided job, it covers the names of Dot and Otto. Unlike the first review's third bug, this doesn't pass after five seconds.
3. **After a job's second win, the foreman moves on too soon.**
   - Input: let him win site 1, press 2 at once, and wait ten seconds. Hold the up arrow for 5.2 seconds, and press F. Gus sinks 3.9 seconds later, which opens the job again, and the foreman fetches him.
   - Right: "Rescued in 1:17" stays for nine seconds. README.md says that he moves on from the player's site "only after a win, nine seconds later".
   - Seen: site 2 begins after 5.1 seconds. In 21 tries, the nine seconds were always short by the time between the hand-over and the sinking.

### For the owner to decide
- **The foreman can spend minutes dumping load after load on one spot.** README.md lets him give up, and the ticket says that his driving stays as it is, so I haven't called this a bug.
  - Skip to site 26, which he wins alone in 2:50. Press 2 at 0:38.0, and F half a second later, without driving. By 2:20 his causeway reaches Mabel's ring, but he never goes along it again. He piles the rest of the yard's gravel into a heap 3 m tall at its mouth, and gives up at 8:01, with 100 m³ laid.
  - README.md only warns of that "after rough driving". Pausing him like this at every other second from 0:30, on sites 1 to 40, made him give up in 17 of 2,484 tries. Of those, 14 were among the 71 on site 26.
  - Left alone, he leaves a heap over a meter tall beyond the line on 20 of the first 100 sites, and the waste goes into their targets. On site 6 it grows past 2 m, and the targets are 7:00 and 90.4 m³. Site 3, which also has two wrecks, has 3:09 and 42.6 m³.

### Tried, with nothing found
- Handing over after driving straight at the bog, after each push of a straight causeway, and after wandering about the bank. In 800 tries he never lost a job, and gave up three times, all on site 17.
- Leaving each of the first 300 sites alone for over six minutes after its win, through two showers. Nothing sank, and every rescued machine parked.
- All 3,005 layouts, left to the foreman. He gives up on just the six that README.md names, and wins only 619 and 1619 before 0:30.
- Three hours of game time in one tab, through 69 sites. The page's JavaScript heap stayed at 4 to 5 MB, and it saved nothing.
- Losing the GPU in mid-job, having none, and a browser that refuses workers. Windows from 1 by 1 to 10,000 wide, and back.
- Letting go of the mouse over the dashboard, and of a key or the mouse inside the help. Two mouse buttons at once. The browser's own Ctrl, Alt and Cmd keys. Escape, Space and a held Enter with the question over the logbook.
