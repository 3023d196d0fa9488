# Reviews

## 2027-01-09, of 93739c1

**No bug was found.**

### What was tried

All of it was on the built site, in Chromium.

- 24 random games, about 1,800 moves, at four window sizes from 320 to 1280 wide, with reloads. After
  each move, the diary, the signs, the stars, the turns and all 144 marks matched a model written for
  this review, and so did the look back. Each bad sign was scrolled into sight. So that good endings
  were met too, 21 planned games were compared at their ends.
- The ticket's eight cases, and a save from the build before it, which opens just as it was.
- "Keep going" with no turns, with one, while he's warning, in two tabs at once and with Enter held
  down. A double click over the question about erasing, the Back button, and Tab in short windows.
- Saves that are cut short, empty, out of range, from other rules or 20,000 moves long. With storage
  full or blocked, the game goes on and says that it couldn't be saved.

### For the owner to decide

These follow the tickets or are listed in README.md, but a player could be hurt by them.

1. **"Move his bed back, for more stars" can cost stars, and frighten him.** The advice goes by the
   map alone, which leaves out his stress and the morning's accident. Both cases are Pepper, seed 7,
   with his bed moved on March 1.
   - End each day until March 6, and make the stockpot lid, swirled, close by, three times. He's
     leaving his treat, yet the advice is to move him back. Do so and end the day: the generator draws
     a Warning, and no star. Just ending the day gives Watchful, and 1 star.
   - End each day until March 15, and make the teapot lid, slid, a room away, three times. Move him
     back as advised, and end the day: after a sneeze, the stone saw is Too much. From the kitchen
     it's Watchful, and earns 1 star.

   Should the advice hold back while he's off his food, or say that it's a risk?
2. **Turning the sound off doesn't stop "Keep going".** Turn it on, press "Keep going" on a first day,
   and turn it off at once. The other three noises are still queued, over three seconds, though the
   button shows sound as off. That matters if a real dog is in the room.
3. **"Keep going" stops at a bad sign,** where the ticket has it use all the day's turns. That's
   README.md's open question. Stopping looks right, since SPEC.md promises a warning first.

### Also seen

- README.md says that a tab from before "Keep going" would replace a game that has used it. That tab
  does say that the save can't be read, and lets a dog be taken home. But it then says "Your changes
  couldn't be saved on this device", and a reload brings back the earlier game whole. What's lost is
  whatever was played in the old tab.
- With his bed in the kitchen, a far-off accident is drawn on top of the sun, and at 1366 by 650 the
  top of its still ripple is cut off (Pepper, seed 7, March 13).

## 2027-01-09, a second review, of b916ec7

**One small bug was found, in the layout.** None was found in the rules or in saving.

### The bug

**On a phone 320 wide, a panic cuts off the story and his appetite.**

- **Input.** In a window of 320 by 640, take Biscuit home. Choose the oak drawer, slammed, beside him.
  Press "Make the noise", and then "Push on anyway".
- **Right answer.** The story, the advice and all three signs can be read. README.md says that the
  page fits a phone, its tests count 320 as one, and SPEC.md has the player read his appetite.
- **What it did.** The panel runs 11 pixels past its sheet, and can't be scrolled to. The third sign
  reads "Appetit" and "Won't look at i", and the story's last word is clipped. At 288 wide, which is a
  360 phone zoomed to 125%, 43 pixels are lost: the story ends "That was too", the advice is cut, and
  the sign is down to "Ap", "Wo" and "loo". A mere warning is clipped at 305. At 344 and wider nothing
  is cut off. These widths will vary a little with the fonts.

### What was tried

All of it was on the built site, in Chromium, and where the first review didn't look.

- 1,200 random choices and moves by mouse, arrow keys and touch, on the tiles and the map, and 800 by
  touch and keys. The ticked choices, the forecast's noise, the map's cursor and the saved move agreed.
  Some taps were missed in the first run, when sent right after a scroll or another tap, and none in
  the second, which left 350 ms before each.
- Seven states of the game at 26 widths from 280 to 2560, looking for text that's cut off. Phones on
  their sides, dark mode, high contrast, the guide, and the names that a screen reader is given.
- Five hurried presses on the last "End the day", at 13 sizes, and Enter repeated on "Start again".
  Neither erases a game. Coming back to a saved warning in a short window shows his signs.
- A search for the best game. With seed 7, each dog can earn all 40 stars, and the page agrees.
- The look back by keyboard, and a late move, with the processor slowed six times. Each took under
  0.2 seconds.
- The sound of "Keep going", rendered to samples. It comes a second apart, and doesn't clip.

### For the owner to decide

The first three are Pepper, seed 7, in the living room, with each day ended until the date given.

1. **"Keep going" skips the advice about his bed.** That advice only comes with one turn left, and a
   calm "Keep going" runs straight past it. On March 13, choose the spoon drawer, bumped, a room away.
   Keep going and end the day: the kitchen is never mentioned, and the stone saw is Too much. Make the
   noise three times instead, and the advice is to move him, which gives Watchful and a star. The
   ticket expects the button to be used on most late days. Should that advice come earlier?
2. **"Move his bed to the kitchen" can also do harm,** like the first review's "Move his bed back". On
   March 13, make the teapot lid, swirled, close by, three times. Move him as advised, and end the day:
   the stone saw draws a Warning, and no star. Just ending the day gives Watchful, and 2 stars. The
   advice doesn't say that the move takes the turn that he'd have spent settling.
3. **The day's first practice can be Too much,** as README.md says. On March 17 the stone saw has just
   frightened him. The spoon drawer, tugged, a room away, is then Too much, though his ears show that
   he doesn't mind it. The button does say "Push on anyway", so this looks fair.
4. **In high contrast mode (forced colors), the map has no key and the choices have no tick.** The
   legend's four colors vanish, and the chosen tiles look like the rest. The forecast still names the
   noise. A screen reader gets only the map's tally, and each mark only through the forecast.
