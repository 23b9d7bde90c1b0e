# Reviews

## 2027-01-09, at 6c435ea

One small bug, in the layout. I found nothing wrong in the climbing, the loads, the trembling, taking back or the records.

### What I tried

All of this was on the built page, in Chromium. Touch was emulated.

- 149 random walks, ordinary and busy, with 6,800 tapped beats, 4,200 presses of E and 1,100 falls. Each beat and take back was compared with a separate model. In every frame the scales added up, nobody stood on air, each new fall was in the news, and nobody gave way early or late.
- The ticket's cases 1 to 4 and 8, and nine callers of day 9999.
- Pausing by key, button and leaving the tab, starting over, two thumbs, and odd day numbers.
- Saving from two tabs, a worse walk after a better one, a damaged record and full storage.
- Four later rooms in 31 sizes of window, including the 16 that are tested.
- Through the rules alone, each room's hint with three to ten aboard. All lead to a shape that fits, apart from the music room's old one, which fewer than ten no longer get.

### Bug: on the stairs, a warning or the news covers the scales

**Input.** In a window of 320 by 568, reach the postie's stairs with all ten. Make four tidy rows, tap A four times, and hold ↑.

**The right answer.** The scales can be read. README.md says that no commentary lies over a scale, and this is one of its sixteen sizes. The owner's ticket about falls (5410591) asks the same of the news.

**What it did.** "Sven and Pip are trembling! Crouch to share the load." covered up to two thirds of all four scales, figures and all, at each step down. It overlapped them in 85 of 140 frames, and goes on doing so if the troupe stops on a step. It's the same at 375 by 553, and worse at 960 by 500.

The news does it too, at 320 by 568. Go through the landing's doorway in four tidy rows, about one place left of the middle, and walk on. "Tiny, Sven, Lola, Remy and Pip didn’t fit." covers two thirds of the scales.

### For the owner to decide

1. **After a fall, E can say "No lean to take back." when there is one.** This is README.md's open question. On the postie's walk, tap S, S and D, and hold ↑ until "Tiny and Kofi didn’t fit." E then moves nobody and gives that remark, and any earlier beats are out of reach too. In random play after a fall, this happened to about one in fifteen of the presses that had a beat to take back. Should the remark say why?
2. **Taking back doesn't undo a side wall's push.** Steer to the right wall, tap D four times, and press E four times. The shape is as it began, but the troupe stands half a place to the left, and after six beats a whole place. README.md says so, but the ticket has every acrobat back "in the place where they began".
3. **One stray tap can end a busy day that's going well.** On an upright phone, such as 390 by 844, "Back upstairs" appears just where "Steer left" and "Back up" were. A tap there just after the door opened to a pleased caller ended the day, with no question and no way back. The record was kept. A finger that was already down did no harm.
4. **Pause ignores a second thumb.** With one thumb on "Walk", a tap on the pause button did nothing, though "Lean right" and "Take back" worked. It pauses once the first thumb is lifted.
