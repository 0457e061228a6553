# Signs on the Old Highway

You have an old motel key, and a highway that the interstate left behind. Sixty years of businesses
have opened, moved and failed along it, and each left its name under the next one's paint. Read the
walls, follow one family from 1930 to 1989, and relight the strip as it was.

    stet run --watch       # serves it at http://127.0.0.1:8080
    stet test --scripts    # needs Node 22.15 or later, and Chromium
    stet prove

It's written in Stet, whose pages are experimental. It has only been tried in Chromium, and is made
for windows at least 360 pixels wide.

## How to play

- **Drive** with West and East, the map under the picture, a swipe or the arrow keys.
- **Stop and look** at a wall, or double-click or zoom in on any that's in sight, and choose a coat of
  paint. A pair of bolt holes marks each lost letter, and an emblem gives the trade. Type the name, or
  press it in the notebook's directory.
- **Follow the leads** in the notebook. Each of the family's six places adds a chapter, and points
  to the next. A roof tells you what a building was first put up for.
- **The chart** has a bar for each sign that you've read. Choose one for its record, or to go back to
  its coat of paint.
- **Follow a business that moved** by choosing any of its bars. Its other bars get a dashed frame, a
  curved arrow shows each move, and its career appears under the record. Press a place there to
  choose that bar. By keyboard, the arrows choose a bar, Tab goes on past "Go to this coat" to the
  places, and Enter or Space presses one.
- **The shoebox** has undated photographs. Clip one to the chart, find its three roofs, and read
  those walls until your notes leave just one year.
- **Relight** any year in which you've placed the family, or whose photograph you've dated. A sign
  that you haven't read lights only its surviving letters.
- **Another highway** takes a number from 1 to 999. Each always gives the same road and family, and
  your notes on each are kept in the browser. Press `?` for the keys.

## Looking at the road

- **The wall that she's asked to name is the one that she chose.** By day, a double click or tap on a
  sign, or on the wall round it, stops her there with the whole sign showing. It only zooms in at
  night, on the wall that she's already reading, or anywhere else. After a zoom by hand, she's at the
  wall that's nearest the middle.
- **A sign stays whole when the window changes shape,** with its coat and any half-typed guess, until
  she moves the picture by hand. Turning a phone also scrolls back to it, unless she's down in the
  notebook. A drive never keeps the last zoom.
- **"Back to today" keeps a zoom that she set by hand** at night, so it leaves her reading that wall.
- **The keys go on working however she names a sign.** The picture keeps the arrow keys while it has
  the focus, as it does once she has clicked it, so Up and Down don't change the coat then.
- **A double click relights the same year as one click.** For that, the year's slider takes no click
  or touch for 0.7 seconds after a year is relit.
- **In high-contrast mode** the chart keeps its own colors, as the pictures do. The band and the map
  take the theme's, and a coat's dot is a ring until she has read it.

## The photographs

A photograph shows three neighboring buildings in one year, all standing and at least one open: their
roofs, and each one's emblem or boarded front. No other year looks the same at those miles. The box
has one for each year that has such a view: the one with fewest empty buildings, then the
westernmost. Until it's dated, nothing states its miles or year, and the box isn't in order of years.

A year is judged by her notes alone. On the photograph's three walls:

- A read sign rules out its own years, if that building is shown empty or with another emblem.
- A read oldest coat rules out every year before its first.
- Once she has read all of a wall's coats that bear the emblem shown there, every year outside those
  coats' is ruled out.

A year that's ruled out is refused, with a true reason that names a sign she has read. If others
remain too, she's told how many, in the same words whether or not hers is right. If it's the only one
left, the photograph is dated. Anything but a whole year from 1930 to 1989 is refused as such.

A dated photograph is marked on the chart, and recovers its one year. It reads no sign, gives no
chapter or lead, and doesn't count toward the last door. On its night, nothing names or points to a
place of the family's that she hasn't read. A saved date that doesn't match its photograph counts for
nothing. Neither the chart nor a verdict gives the name, owner or years of an unread sign.

The ticket left these open:

- A lot that isn't built on yet doesn't look like an empty building. The ticket's counts need that.
- The key and the leads that she already has stay in the notebook on a photograph's night.
- "Relight the strip" takes the family's place that she's at, or else a dated photograph whose middle
  building she's at. Elsewhere it takes the family's latest place, or else the latest photograph.
- A verdict goes once she changes the year, or reads a sign that changes the answer. Reading never
  dates a photograph by itself.
- The clipped photograph, its typed year and the chosen bar last while she drives and turns pages,
  but not past a reload or a change of highway.

## Careers

A career lists the places where one business hung its sign, oldest first, each with its mile and
years, and then the years that those add up to, counting each place's first and last. It's the same
from any of its bars, with the chosen place marked. A business goes by its name and trade, never by
its owner or by being the family's. One that never moved has no career and no line.

A business closes on the New Year's Day after its last year, and its fate is of that day. So one whose
last year was just before the interstate can be "Starved by the interstate".

Pressing a place only chooses its bar. The car, her notes, and a clipped photograph with its typed
year and verdict all stay as they are.

Choosing a bar scrolls its career into sight, as far as the chart can stay in sight too. With a
photograph clipped it scrolls only to the career's first row, to leave room for the photograph.

The ticket's cases have every sign read. Before then, the chart still gives away nothing of an unread
sign, so:

- A career lists and adds up only the places that she has read. Until she has read the whole highway,
  its total says "from the signs that you've read", whether or not a place is missing.
- A move has a line only once she has read both its ends. No line skips an unread place.
- A career appears once one of its records says "Moved", even if that's its only place so far. If she
  has read only a business's last sign, it looks like one that never moved.

## Limits

- **Tabs share one highway.** Taking another in one tab moves them all, and drops a half-typed guess.
  Notes aren't lost by it.
- **A damaged save is set aside whole.** One bad entry sets aside the notes on every highway, and she
  isn't told. The text is kept under `glovebox.unread`. The page never writes such an entry.
- **A crash may lose the last minute** of her notes.
- **A typed year's line may linger** on the chart when another tab dates the photograph.

## The rules that it keeps

### Proved

These hold for every highway and any notes. They cover the answers that the page is given, and these
jobs are only tested: taking what she types or presses to the right rule, drawing and wording the
answer, keeping her notes in the browser (see Limits), and finishing without a panic.

1. **A building has at most one business in any year, and its coats of paint are in that order.**
   Each business left before any that's painted over it arrived (`Building`), and the simulation
   never opens one in an occupied building (`Building.open`).
2. **A surviving letter keeps its exact position** in the original name (`Building`, `weather`).
3. **Weathering spares enough of every sign** that no other name in the directory fits it
   (`Highway`). That the sign's own name is in the directory, and that it loses any letters, are only
   tested.
4. **The family has six signs, whose years follow on from 1930 to 1989** with no gap and no overlap
   (`Highway`). Whose names are on them, and that they're on six different walls, are only tested.
5. **A name is accepted exactly when it's the sign's own, and is in the directory.** The reason for a
   refusal is true (`judge_name`).
6. **A sign counts as read exactly when her notes have its name for that coat of that wall.** Writing
   the name reads that sign and no other, and never erases another (`has_read`, `write`).
7. **A year is recovered exactly when she has read the family's sign of that year, or dated that
   year's photograph** (`has_recovered`, `recovered_years`). The history is complete exactly when she
   has read their six signs (`is_complete`), and until then there's always a lead
   (`there_is_always_a_lead`). That a lead points to the right wall is only tested.
8. **A recovered year lights the signs that hung there then,** and no other year lights any
   (`lit_sign`). A sign has just its surviving letters until she has read it (`known_letters`).
9. **Each photograph is of three standing buildings, at least one open, that no other year shows the
   same way** (`Highway`, `front_in`). That each highway's box has the best view of every year that
   has one, and is out of order, is only tested.
10. **A photograph's true year is never ruled out, no other is ever accepted, and reading every sign
    on its three walls leaves just that year** (`judge_year`). A year is ruled out
    exactly when one of the three rules under "The photographs" says so, and the count of years left
    is right. A refusal cites only signs that she has read, and is true of them.
11. **A photograph counts as dated exactly when her notes have the right year for it.** Dating one
    dates no other, erases no date and reads no sign (`date`, `dated_photographs`).
12. **Each sign that she has read has a bar, and no other sign does.** A bar has its sign's own
    record, and is marked as the family's exactly when it's theirs (`bars_of`). That no sign has two
    bars is only tested.
13. **A career has every sign of that business that she has read, and no other,** oldest first, with
    their true miles and years. There's a career exactly when one of their records says "Moved". A
    line joins two places exactly when the first one's record says that it moved to the second's
    mile, and the second opened the next year. The total adds up the years of the places listed
    (`career_of`, `a_career_is_true`). Three things are only tested: that no place is listed and
    counted twice, that a record names the mile that its business really moved to, and that two
    businesses never share a name.

The compiler also checks that just four actions can save anything: writing a name, dating a
photograph, knocking at the last door and taking another highway (app.stet). A name or a year must
have been judged right first (`Confirmed`, `Dated`), and choosing a bar or a place in a career saves
nothing (`Chart`). That each of the four saves just what it should is only tested.

It checks too that every drive to another mile goes through `drive_to` or `look_at` in steering.stet. That
those two leave the whole sign showing is only tested.

Checked as it runs: that a sign which the page asks about exists, and that a save can be read. One
that can't is set aside, and she starts afresh.

### Tested on all 999 highways

- Each is the highway that was first released under its number: the same directory, family, roofs,
  businesses, years and surviving letters (by fingerprint), and the same one of the three endings.
- The simulation finishes. Every sign's name is in the directory and has lost some letters, and
  every name can be both painted and typed.
- Each roof matches the building's first business, and a business that moves reopens the next year.
- The family's six signs are in their names, and in six different buildings.
- Each lead, followed by its words alone, fits the family's sign and names whoever kept it. It fits
  no other building, though it may fit another coat on the same wall.
- The years and businesses that the story names agree with the road, and the register's entry is
  from a year when the motel was open and the interstate wasn't.
- Each shoebox has the photographs that a plain search finds, in the order that was first released,
  which is neither oldest nor newest first.
- With a random set of signs read, each photograph's verdict on each year matches a plain model. No
  refusal has a figure in it, or the name of an unread sign.
- Each business's career matches a model that follows the records from wall to wall, whichever of its
  signs she has read. None has more than six places.

These run as native code. `stet test --js site/src/rules` runs them as the page's JavaScript.

### Tested on the page

Mostly on Highways 54 and 999: that each roof, coat and letter is drawn in its place, the notebook
shows the right names, years and leads, each of the sixty nights lights the right signs, and the
whole trail can be followed to its end but not cut short. Notes that the first release saved still
count. The tests also cover wrong guesses, interrupted drives and zooms, the keys as the focus moves
round the page, two tabs, damaged saves, and that a whole sign shows in windows of 42 shapes.

Mostly on Highway 54: that each snapshot has its roofs, emblems and boards, each bar and pin lies on
its years, dates are saved by highway, and a photograph's night doesn't give the family away. A
photograph can be dated by keyboard alone, and shows with the whole chart in windows of four shapes,
down to 360 by 640.

On Highways 54, 7 and 864: that a career shows its places and total, picks out just its own bars, and
has each line's ends on the right bars. It can be followed by keyboard and at 360 by 640, grows as
another tab reads its signs, and leaves the car, the save and a clipped photograph alone.

On Highway 54: that a double click or tap on either end of any sign in sight stops her at that wall,
in windows of four shapes, and one does while the car or the picture is moving. A sign stays whole
through six changes of shape. The keys work after each of the six ways to name a sign, and none of
the four buttons that relight a year loses it to a second press.

test/forced-colors.mjs reads the built page's pixels in Chromium's two high-contrast themes. It checks
the bars, frames, pin, band and map, and that the words, icons and marks stand out on each dashboard
and each page of the notebook. It's a script, since a page test can't force the colors.

How the drawings look was otherwise only checked by eye.

## The code

| In site/src | |
|-|-|
| rules/ | The simulation, weathering, notes, story, leads, photographs and careers. It has no vars or views, and holds all the proofs. Start at highway.stet. |
| scene/ | The SVG: landscape, roofs, paint, neon, snapshots, and an alphabet of single strokes. |
| panels/, notebook/ | The dashboard and the notebook. |
| journal, trip, lens, night, guessing, dating | The page's state. |

Saved notes name a sign by its place and its name. So a change to the simulation, or to the order of
its random draws, makes new highways on which old notes count for nothing. Use only the draws that Stet
promises to keep between versions, as rules/draws.stet does. If the fingerprints in
rules/highway.tests stop matching, mend the code and leave them as they are. A saved date names a
photograph by its place in the box, so the same goes for the one in rules/photographs.tests.

Of Stet's parts, it uses the look, zoomable, gestures, tabs, dialog, combobox, shortcuts and icons. It
leaves extra/data_table, since the directory and a career are lists to press and the chart is bars on
a scale, with no columns to sort, and toasts, since a verdict belongs beside what it's about. It
leaves tooltips, since a bar's record has to stay open on a phone, with its button, and panes, since a
photograph and the chart fit on one page with no divider to drag.
