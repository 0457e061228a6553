# Signs on the Old Highway

This is a puzzle that you play in a browser. You have an old motel key, and a highway that the
interstate left behind. Sixty years of businesses have opened, moved and failed along it, and each
left its name under the next one's paint. You read the walls, follow one family from 1930 to 1989,
and relight the strip as it was.

## Running it

The page is written in Stet, and has no server of its own. You need `stet` and Node 22.15 or later,
and the tests also need Chromium. Run these from this folder:

    stet run --watch                   # serves the page at http://127.0.0.1:8080
    stet prove --thorough              # proves the claims
    stet test --thorough --scripts     # runs every test, which takes some minutes

## An example

1. Run `stet run --watch`, and open http://127.0.0.1:8080. A browser that hasn't played before
   starts at mile 1 of Highway 54. The notebook tells you to find the Mirage Lodge, under a row of
   gables.
2. Press **East** twice. The dashboard says "Mile 3" and "Row of gables · 3 coats of paint".
3. Press **Stop and look**. The top coat reads `V_GA _UR__S`, which is a later tenant's sign.
4. Press **Oldest coat**. This one reads `M__AG_ L__G_`, and has the emblem of a motel.
5. Type `mirage lodge` in the field, and press Enter. The missing letters are filled in, and the
   record begins "Anton and Pearl Haddad, 1952–1968."
6. Press **Relight 1960**. Night falls, the neon comes on, and the caption says "The boom years ·
   4,200 cars a day · 8 open".

## How to play

### Driving and looking

Drive with West and East, the map under the picture, a swipe or the arrow keys. A drive never keeps
the last zoom. Press `?` for the other keys.

To read a wall, press "Stop and look". By day, you can also double-click or double-tap any sign in
sight, or the wall round it, and you stop there with the whole sign showing. A double click only
zooms in at night, on the wall that you're already reading, or away from the walls. After a zoom by
hand, you're at the wall that's nearest the middle.

Until you move the picture by hand, a sign stays whole when the window changes shape, and keeps its
coat and any half-typed guess. Turning a phone also scrolls back to it, unless you're down in the
notebook.

### Reading a sign

Choose a coat of paint. A pair of bolt holes marks each lost letter, an emblem gives the trade, and
the roof tells you what the building was first put up for. Type the name, or press it in the
notebook's directory. The keys go on working whichever you do. The picture keeps the arrow keys
while it has the focus, as it does once you've clicked it, so Up and Down don't change the coat
then.

Each of the family's six places adds a chapter to the notebook, and a lead to the next. Once you've
found all six, you can knock at the last door.

### The chart and careers

The chart draws signs as bars over their years. Choose a bar for its record, or to go back to its
coat of paint. A business closes on the New Year's Day after its last year, and its fate is of that
day. So one whose last year was just before the interstate can be "Starved by the interstate".

If the business moved, its other bars get a dashed frame, a curved arrow shows each move, and its
career appears under the record. A career lists each place's mile and years, and then their total,
counting each place's first year and its last. It's the same from any of its bars, with the chosen
place marked. A business goes by its name and trade, and never by its owner or by being the
family's.

Pressing a place in a career only chooses its bar. The car, your notes, and a clipped photograph
with its typed year and verdict all stay as they are. By keyboard, the arrows choose a bar, Tab goes
on past "Go to this coat" to the places, and Enter or Space presses one.

Choosing a bar scrolls its career into sight, as far as the chart can stay in sight too. With a
photograph clipped, it scrolls only to the career's first row, to leave room for the photograph.

Neither the chart nor a verdict gives the name, owner or years of an unread sign. So no arrow skips
an unread place, and a business looks as if it never moved if you've read only its last sign. Until
you've read the whole highway, a total says "from the signs that you've read", whether or not a
place is missing.

In high-contrast mode, the chart keeps its own colors, as the pictures do. The band of years and the
map take the theme's, and a coat's dot on the map is a ring until you've read it.

### Dating a photograph

The shoebox has undated photographs. Each shows three neighboring buildings in one year, with their
roofs and each one's emblem or boarded front. The box has one for each year that has a view fit for
it (rule 9 below). It's the view with fewest empty buildings, and then the westernmost. A lot that
isn't built on yet doesn't look like an empty building. The box isn't in order of years, and nothing
states a photograph's miles or year until it's dated.

Clip a photograph to the chart, find its roofs, read those walls, and type a year. The year is
judged by your notes alone, by three rules about those walls:

- A read sign rules out its own years, if that building is shown empty or with another emblem.
- A read oldest coat rules out every year before its first.
- Once you've read all of a wall's coats that bear the emblem shown there, every year outside those
  coats' is ruled out.

Anything but a whole year from 1930 to 1989 is refused as such. A year that's ruled out is refused
with a reason. If yours is left but others are too, you're told how many, in the same words whether
or not yours is right. If it's the only one left, the photograph is dated, and gets a pin on the
chart. That gives no chapter or lead, and doesn't count toward the last door.

A verdict goes once you change the year, or read a sign that changes the answer. Reading never dates
a photograph by itself.

### Relighting a year

The family's signs and dated photographs recover years for you to relight. "Relight the strip" has
four choices, in order. It takes the family's place that you're at, or else the latest dated
photograph whose middle building you're at. Elsewhere it takes the latest of the family's places
that you've found, or else your latest dated photograph.

The year's slider takes no click or touch for 0.7 seconds after a year is relit, so a double click
relights the same year as one click. On a photograph's night, nothing names or points to a place of
the family's that you haven't read, though the key and your leads stay in the notebook.

"Back to today" keeps a zoom that you set by hand at night, so it leaves you reading that wall.

### Other highways

"Another highway" takes a number from 1 to 999. Each number always gives the same road and family,
and your notes on each are kept in the browser. The clipped photograph, its typed year and the
chosen bar last while you drive and turn pages, but not past a reload or a change of highway.

## Limits

- Stet's pages are experimental. This one has only been tried in Chromium, and is made for windows
  at least 360 pixels wide.
- Tabs share one highway. Taking another in one tab moves them all, and drops a half-typed guess,
  but loses no notes.
- A damaged save is set aside whole, and you start afresh without being told. One bad entry is
  enough to set aside the notes on every highway. The text is kept under `glovebox.unread`. The page
  never writes such an entry.
- A crash may lose the last minute of your notes.
- A typed year's line may linger on the chart when another tab dates the photograph.

## What is proved

These rules hold for every highway and any notes. The names in parentheses are where their claims
are, in site/src/rules.

1. **A building has at most one business in any year, and its coats of paint are in that order**
   (`Building`). The simulation never opens a business in an occupied building (`Building.open`).
2. **A surviving letter keeps its exact position** in the original name (`Building`, `weather`).
3. **Weathering spares enough of every sign** that no other name in the directory fits it
   (`Highway`).
4. **The family has six signs, whose years follow on from 1930 to 1989** with no gap and no overlap
   (`Highway`).
5. **A name is accepted exactly when it's the sign's own, and is in the directory.** The reason for
   a refusal is true (`judge_name`).
6. **A sign counts as read exactly when your notes have its name for that coat of that wall.**
   Writing the name reads that sign and no other, and never erases another (`has_read`, `write`).
7. **A year is recovered exactly when you've read the family's sign of that year, or dated that
   year's photograph** (`has_recovered`, `recovered_years`). The history is complete exactly when
   you've read their six signs (`is_complete`), and until then there's always a lead
   (`there_is_always_a_lead`).
8. **A recovered year lights the signs that hung there then,** and no other year lights any
   (`lit_sign`). A sign has just its surviving letters until you've read it (`known_letters`).
9. **Each photograph is of three standing buildings, at least one open, that no other year shows the
   same way** (`Highway`, `front_in`).
10. **A photograph's true year is never ruled out, no other is ever accepted, and reading every sign
    on its three walls leaves just that year** (`judge_year`). A year is ruled out exactly when one
    of the three rules under "Dating a photograph" says so, and the count of years left is right. A
    refusal cites at least one sign, cites only signs that you've read, and is true of them.
11. **A photograph counts as dated exactly when your notes have the right year for it,** so a saved
    date that doesn't match counts for nothing. Dating one dates no other, erases no date and reads
    no sign (`date`, `dated_photographs`).
12. **Each sign that you've read has a bar, and no other sign does.** A bar has its sign's own
    record, and is marked as the family's exactly when it's theirs (`bars_of`).
13. **A career has every sign of that business that you've read, and no other,** oldest first, with
    their true miles and years, and its total adds up those years. There's a career exactly when one
    of their records says "Moved", even if that's its only place so far. An arrow joins two of its
    places exactly when the first one's record says that it moved to the second's mile, and the
    second opened the next year (`career_of`, `a_career_is_true`).

The compiler also checks that just four actions can save anything (app.stet). They are writing a
name, dating a photograph, knocking at the last door and taking another highway. A name or a year
must have been judged right first (`Confirmed`, `Dated`), and choosing a bar or a place in a career
saves nothing (`Chart`). It checks too that every drive to another mile goes through `drive_to` or
`look_at` in steering.stet.

## What is only tested

The proofs cover the answers that the page is given. They don't cover taking what you type or press
to the right rule, choosing a night, drawing and wording an answer, framing a sign, saving just what
should be saved, or finishing without a panic. Two things are checked as the page runs: that a sign
which it asks about exists, and that a save can be read.

**All 999 highways** are tested as native code, or as JavaScript by `stet test --js site/src/rules`.

- Each has the road, family, ending and shoebox that were first released under its number.
- Every sign has lost some letters, and its name is in the directory and can be painted and typed.
- Each roof matches its first business. No two businesses share a name, and one that moves reopens
  the next year, at the mile that its record names.
- The family's signs are in their names, on six different walls, and the story agrees with the road.
- Each lead fits its sign, and no other building, though it may fit another coat on the same wall.
- The shoeboxes, the verdicts on years and the careers match plain models. No refusal has a figure
  in it, and no career has more than six places or counts one twice.

**The page** is tested mostly on Highway 54. The tests follow the example above and the whole trail,
and read back the walls, the sixty nights, the notebook, the snapshots and the chart, where no sign
has two bars. They try the mouse, touch and keys, windows of many shapes, two tabs, damaged saves
and notes from the first release. A page test can't force the colors, so test/forced-colors.mjs
reads the built page's pixels in Chromium's two high-contrast themes. How the drawings look was
otherwise only checked by eye.

## The code

The page starts at site/src/app.stet. Its comments and tests call the player "she".

- rules/ has the plain functions and all the proofs, and no vars or views. Start at highway.stet.
- scene/ draws the SVG, and panels/ and notebook/ draw the rest.
- The files beside app.stet hold the page's state and change it, and each begins by saying which
  part. Whatever has to be forgotten on another highway is listed in detour.stet.
- The tests share the helpers in helpers.tests and rules/sample_notes.tests.

Saved notes name a sign by its place and its name. So a change to the simulation, or to the order of
its random draws, makes new highways on which old notes count for nothing. Use only the draws that
Stet promises to keep between versions, as rules/draws.stet does. If the fingerprints in
rules/highway.tests stop matching, mend the code and leave them as they are. A saved date names a
photograph by its place in the box, so the same goes for the one in rules/photographs.tests.

Of Stet's parts, the page uses the look, zoomable, gestures, tabs, dialog, combobox, shortcuts and
icons. It leaves extra/data_table, since the directory and a career are lists to press and the chart
is bars on a scale, with no columns to sort. It leaves toasts, since a verdict belongs beside what
it's about, and tooltips, since a bar's record has to stay open on a phone, with its button. It
leaves panes, since a photograph and the chart fit on one page with no divider to drag.
