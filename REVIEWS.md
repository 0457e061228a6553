# Reviews

## 2027-01-08, at c0109c5

Three bugs, none of which loses notes. I found no wrong career, verdict or year, and no break in the
brief's three rules.

### What I tried

- The released page in Chromium, by mouse, touch and keys, in windows from 360 by 640 to 1920 by 900.
- About 2,000 random steps on partly read highways, checking the bars, record, career and number of
  lines against a separate model. They always agreed. Two very quick taps on a bar were ignored. That
  didn't recur when I tapped every bar of those highways at a person's pace.
- On all 999 highways: that no two stays on a wall overlap, and that just one listed name fits each
  sign. I also tapped the narrowest neighboring bars on a phone (Highways 26 and 320).
- Odd years and highway numbers, keys behind a dialog, two tabs, a damaged save, a killed browser,
  turning a phone, and high-contrast mode.

### Bugs, worst first

1. **Up and Down stop changing the coat once she names a sign from the directory.**
   - Input: on Highway 54 with no notes, press "Stop and look" at mile 1, open Directory, and press
     SAGE MARKET, by mouse or with Enter. Then press Down.
   - Right: the next coat, `SK____E MOTE_`. The list of keys gives Down as "At a wall, an older coat",
     and it does that after she types the same name, or presses a wrong one.
   - Seen: the wall stays on Sage Market however often she presses, and the directory scrolls
     instead. Nothing has the focus. The keys work again once she presses Tab.
2. **In high-contrast mode, the chart has no bars.**
   - Input: with `forced-colors: active` (emulated in Chromium, dark theme), open Chart on Highway 54
     with every sign read, and choose Rainbow Pies at mile 9.
   - Right: "a bar for each sign that you've read" (README.md), over its years, and the family's bars
     "must still stand out as theirs" (TICKET.md).
   - Seen: the other 32 signs are bare emblems, with no start or end, so their years can't be
     compared. The family's look like the rest. The chosen bar and the business's other bar have the
     same solid frame.
3. **A typed year's line stays on the chart when another tab dates the photograph.** This is slight.
   - Input: on Highway 54 with every sign read, clip No. 2 and type 1950. In a second tab, date No. 2
     as 1939.
   - Right: the line goes with the year's field, as it does in the tab that dated the photograph.
   - Seen: the first tab says "No. 2 · 1939, miles 5–7", and still has the dotted line at 1950, with
     no field left to clear it from.

### For the owner to decide

README.md names the first five, and I saw each.

- **A crash loses recent notes.** I read a second sign and killed the browser a second later. It came
  back with one sign read.
- **One damaged entry hides all her notes, with no message.** With one reading's lot changed to -1,
  34 signs read became 0. The page has no way to bring back `glovebox.unread`.
- **Another tab can change her highway mid-play.** A tab that was relighting Highway 54 was left on a
  dark 1940 on Highway 7, with no word of why.
- **A partly read career can mislead.** With only Mirage Garage's mile 8 read, it looks as if it never
  moved. With miles 5 and 8 read, it says "30 years in all, from the signs that you've read", of 35.
- **With a photograph clipped, a career's total starts out of sight** at 360 by 640, and so does the
  second row of Midway Service's places on Highway 864.
- **Zoom is kept where she may not expect it.** At night, at 1920 by 900, zoom in on the neighbor to
  the west and press "Drive to the family's …": she arrives with the sign partly out of the picture.
  Stopping at a wall at 740 by 360 and turning the phone upright cuts off both ends of the sign.

## 2027-01-09, at 7fe9777

One new bug, which loses no notes. The code is as the review above found it, so I didn't try its
three bugs again, and looked at the walls, the zoom, the nights and the ending instead.

### What I tried

- The built page in Chromium, by mouse, touch and keys, in windows from 320 by 568 to 3440 by 1300,
  and in dark mode with reduced motion.
- About 2,500 random steps on partly read highways, half of them on a phone. After each, I checked
  the wall's letters, the lit signs, the recovered years and the number of chapters against a separate
  model. They always agreed, no note was lost, and no night's caption named an unread business.
- On all 999 highways: that each "Moved" names the mile where the business reopened, that no closed
  business comes back, and that just the signs of 1989 say "Still open".
- Full storage and blocked storage, where she can play on and is told that nothing was saved. A frozen
  tab, and one brought back by Back, after another tab had read a sign. Neither lost a note.
- Names with accents, emoji, markup, odd spaces and 200,000 letters, and one composed as a phone's
  keyboard does it. Double-clicks, Play from a dark year, and driving to each end of the road.

### Bugs

1. **Double-clicking a neighbor's sign stops her at the wrong wall.**
   - Input: on Highway 54 with no notes, in a window of 1366 by 650, drive to mile 5. Double-click the
     letters of mile 6's sign, at x 900, y 220. Type the name on that sign, RED MESA DONUTS.
   - Right: she's reading mile 6, and the name is accepted. README.md says "Stop and look at a wall,
     or zoom in on any that's in sight".
   - Seen: the picture settles on the gap between the two buildings, with both signs cut off. The
     dashboard has mile 5's `RAI__O_ _O___`, and says "RED MESA DONUTS is too long for this sign."
     A second double-click gets her to mile 6, and so does zooming far in with Ctrl and the wheel.
   - At 1536 by 730, 1920 by 900 and 1920 by 950, she stayed at mile 5 from each of six points along
     the part of the sign that shows. So she did after a double tap on the middle of it at 740 by 360,
     where the whole sign shows.

### For the owner to decide

- **Once she has clicked the picture, Up and Down don't change the coat.** Click it, press Z, and
  press Down: she stays on the top coat, since the picture keeps the arrows for itself. It looks
  deliberate, but the list of keys still gives Down as "At a wall, an older coat".
- **A double-click on "Relight the strip" can give a dark night.** With only Mirage Lodge read on
  Highway 54, at 1280 by 800, the second click lands on the year's slider. She gets 1972 and "the
  strip stays dark", in place of 1960.
- **Under 348 pixels wide, the page scrolls sideways while she drives.** At 320, the edge cuts off a
  third of the East button. README.md goes down only to 360.
- **A business can be "Starved by the interstate" with no year under it.** On Highway 54, Red Mesa
  Gifts ends in 1965, which relights as "The boom years", and the story opens the interstate in 1966.
  The code means this, as a business closes on the next New Year's Day, but the page never says so.
  It could mislead her when she's working out a year.
