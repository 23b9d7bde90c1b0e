# Reviews

## 2027-01-09, at 6c435ea

One small bug, in the layout. I found nothing wrong in the climbing, the loads, the trembling, taking back or the records.

### What I tried

All of this was on the built page, in Chromium. Touch was emulated.

- 149 random walks, ordinary and busy, with 6,800 tapped beats, 4,200 presses of E and 1,100 falls. Each beat and take back was compared with a separate model. In every frame the scales added up, nobody stood on air, each new fall was in the news, and nobody gave way early or late.
- The ticket's cases 1 to 4 and 8, and nine callers of day 9999.
- Pausing by key, button and leaving the tab, starting over, two thumbs, and odd day numbers.
- Saving from two tabs, a worse walk after a better one, a damaged record and full storage.
- Four later rooms in 31 sizes of window, including the 16 that are tested.
- Through the rules alone, each room's hint with three to ten aboard. All lead to a shape that fits, apart from the music room's old one, which fewer than ten no longer get.

### Bug: on the stairs, a warning or the news covers the scales

**Input.** In a window of 320 by 568, reach the postie's stairs with all ten. Make four tidy rows, tap A four times, and hold ↑.

**The right answer.** The scales can be read. README.md says that no commentary lies over a scale, and this is one of its sixteen sizes. The owner's ticket about falls (5410591) asks the same of the news.

**What it did.** "Sven and Pip are trembling! Crouch to share the load." covered up to two thirds of all four scales, figures and all, at each step down. It overlapped them in 85 of 140 frames, and goes on doing so if the troupe stops on a step. It's the same at 375 by 553, and worse at 960 by 500.

The news does it too, at 320 by 568. Go through the landing's doorway in four tidy rows, about one place left of the middle, and walk on. "Tiny, Sven, Lola, Remy and Pip didn’t fit." covers two thirds of the scales.

### For the owner to decide

1. **After a fall, E can say "No lean to take back." when there is one.** This is README.md's open question. On the postie's walk, tap S, S and D, and hold ↑ until "Tiny and Kofi didn’t fit." E then moves nobody and gives that remark, and any earlier beats are out of reach too. In random play after a fall, this happened to about one in fifteen of the presses that had a beat to take back. Should the remark say why?
2. **Taking back doesn't undo a side wall's push.** Steer to the right wall, tap D four times, and press E four times. The shape is as it began, but the troupe stands half a place to the left, and after six beats a whole place. README.md says so, but the ticket has every acrobat back "in the place where they began".
3. **One stray tap can end a busy day that's going well.** On an upright phone, such as 390 by 844, "Back upstairs" appears just where "Steer left" and "Back up" were. A tap there just after the door opened to a pleased caller ended the day, with no question and no way back. The record was kept. A finger that was already down did no harm.
4. **Pause ignores a second thumb.** With one thumb on "Walk", a tap on the pause button did nothing, though "Lean right" and "Take back" worked. It pauses once the first thumb is lifted.

## 2027-01-09, a second look, at 8ddff9b

One more small bug, in the front hall's marks. I looked where the review above didn't, and didn't try its findings again.

### What I tried

This was on the built page, in Chromium, unless it says otherwise.

- 67 random walks, ordinary and busy, at 20 to 144 frames a second. At each of 370 doorways I compared the marks with who fell. Eight differed from the frame before by one acrobat, all but one while steering, which I put down to that frame's movement. Each last screen had the right troupe, count and "Left behind", and on a busy day the pose that the sign had named.
- The front hall, at both side walls, and the ticket's cases 5 and 6.
- The first screen, the last and the pause in 17 sizes of window, with touch emulated, and a look at dark mode, forced colors and reduced motion.
- Double clicks on the pause's buttons, a click outside it, Esc in quick succession, Space held into a pause, and muting across a reload.
- A record saved by a build from before busy days, which survives. A browser with no storage and no sound. A processor slowed six times, where a lean holds up a frame for 150 ms at most.
- The 118 tests that need no page, as JavaScript, which is what the page runs (`stet test --js`). All pass.

### Bug: in the front hall, a ✕ marks someone who won't be knocked off

**Input.** Reach the postie's front hall with all ten, and make four tidy rows. Hold → for two seconds, and then hold ↑ until the door opens.

**The right answer.** Nobody is marked, since nobody has to fit the front door. README.md says that anyone marked ✕ will be knocked off, and each walk opens with "Anyone marked ✕ won’t fit through."

**What it did.** Magda got a ✕ and a worried face, with no outline and no word on the sign to say why. The door then opened on "10 of 10 aboard", with three stars. At the left wall it's Tiny, who is still marked in the last frame before the door opens. It happens on a busy day too, where heeding the false mark costs time.

### For the owner to decide

1. **The linen room tells a troupe that's too tall to stack higher.** Enter it with all ten, and stack six rows, which is one quick stop too many. The sign says "Too wide! Get walking, then stop short to stack higher.", though only a crouch will help, and the warning says to crouch. I obeyed the sign twice, nothing changed, and Bruno gave way. It's the room's own hint, as the ticket about hints (5410591) allows, but it's much like the complaint in that ticket.
2. **On a phone, "Next caller" can be out of sight.** After day 8's first caller, with three left behind, it was below the poster's edge in seven of the sixteen tested sizes, including 320 by 568, 375 by 553 and 844 by 390. At 568 by 320, so was the verdict. The poster scrolls, but at 320 by 568 it looks complete, with no button at all. "Begin the day" is below the first screen's edge in twelve of them.
3. **At 480 by 420, the warning hides all four scales.** Tap A four times at the start. README.md names this size as a gap. The scales were clear at 533 by 400 and 640 by 360.
4. **The number pad's arrows do nothing.** With Num Lock off, its ↑ doesn't walk, though the browser reports it as ↑.
