# Reviews

## 2027-01-09, of 93739c1

**No bug was found.**

### What was tried

All of it was on the built site, in Chromium.

- 24 random games, about 1,800 moves, at four window sizes from 320 to 1280 wide, with reloads. After
  each move, the diary, the signs, the stars, the turns and all 144 marks matched a model written for
  this review, and so did the look back. Each bad sign was scrolled into sight. So that good endings
  were met too, 21 planned games were compared at their ends.
- The ticket's eight cases, and a save from the build before it, which opens just as it was.
- "Keep going" with no turns, with one, while he's warning, in two tabs at once and with Enter held
  down. A double click over the question about erasing, the Back button, and Tab in short windows.
- Saves that are cut short, empty, out of range, from other rules or 20,000 moves long. With storage
  full or blocked, the game goes on and says that it couldn't be saved.

### For the owner to decide

These follow the tickets or are listed in README.md, but a player could be hurt by them.

1. **"Move his bed back, for more stars" can cost stars, and frighten him.** The advice goes by the
   map alone, which leaves out his stress and the morning's accident. Both cases are Pepper, seed 7,
   with his bed moved on March 1.
   - End each day until March 6, and make the stockpot lid, swirled, close by, three times. He's
     leaving his treat, yet the advice is to move him back. Do so and end the day: the generator draws
     a Warning, and no star. Just ending the day gives Watchful, and 1 star.
   - End each day until March 15, and make the teapot lid, slid, a room away, three times. Move him
     back as advised, and end the day: after a sneeze, the stone saw is Too much. From the kitchen
     it's Watchful, and earns 1 star.

   Should the advice hold back while he's off his food, or say that it's a risk?
2. **Turning the sound off doesn't stop "Keep going".** Turn it on, press "Keep going" on a first day,
   and turn it off at once. The other three noises are still queued, over three seconds, though the
   button shows sound as off. That matters if a real dog is in the room.
3. **"Keep going" stops at a bad sign,** where the ticket has it use all the day's turns. That's
   README.md's open question. Stopping looks right, since SPEC.md promises a warning first.

### Also seen

- README.md says that a tab from before "Keep going" would replace a game that has used it. That tab
  does say that the save can't be read, and lets a dog be taken home. But it then says "Your changes
  couldn't be saved on this device", and a reload brings back the earlier game whole. What's lost is
  whatever was played in the old tab.
- With his bed in the kitchen, a far-off accident is drawn on top of the sun, and at 1366 by 650 the
  top of its still ripple is cut off (Pepper, seed 7, March 13).
