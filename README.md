# Signs on the Old Highway

You have an old motel key, and a highway that the interstate left behind. Sixty years of businesses
have opened, moved and failed along it, and each left its name under the next one's paint. Read the
walls, follow one family from 1930 to 1989, and relight the strip as it was.

    stet run --watch    # serves it at http://127.0.0.1:8080
    stet test           # needs Node 22.15 or later, and Chromium
    stet prove

It's written in Stet, whose pages are experimental. It has only been tried in Chromium.

## How to play

- **Drive** with West and East, the map under the picture, a swipe or the arrow keys.
- **Stop and look** at a wall, and choose a coat of paint. A pair of bolt holes marks each lost
  letter, and an emblem gives the trade. Type the name, or press it in the notebook's directory.
- **Follow the leads** in the notebook. Each of the family's six places adds a chapter, and points
  to the next. A roof tells you what a building was first put up for.
- **Relight** any year in which you've placed the family. A sign that you haven't read lights only
  its surviving letters.
- **Another highway** takes a number from 1 to 999. Each always gives the same road and family, and
  your notes on each are kept in the browser. Press `?` for the keys.

## The rules that it keeps

Proved, for every input:

1. **A building has at most one business in any year, and its coats of paint are in that order.**
   Each business left before any that's painted over it arrived (`Building`). That the simulation
   never asks to open in an occupied building isn't proved: it's checked on every call.
2. **A surviving letter keeps its exact position** in the original name (`Building`, `weather`).
3. **Weathering spares enough of every sign** that no other name in the directory fits it
   (`Highway`). The brief asks this only of the signs that are needed, and here that's all of them.
4. **A name is accepted exactly when it's the sign's own, and is in the directory.** `judge` goes
   only by the surviving letters and the directory, and its reason for a refusal is true. The
   page's wording of that reason is only tested.
5. **The sign that's chosen to light in a recovered year is the one that hung there then,** and none
   is chosen in any other year (`lit_sign`). Its letters are just the surviving ones until you've
   read it (`known_letters`). Working out which signs you've read, and which years they recover, is
   only tested.

Tested on all 999 highways:

- The simulation finishes, and every sign's name is in the directory and has lost some letters.
- Each roof matches the building's first business, and a business that moves reopens the next year.
- The family is in business in all sixty years, in six different buildings.
- The leads that give a roof or a distance point to the right building.

Tested in page tests, mostly on Highway 54: that the walls are drawn with each coat and letter in
its place, the notebook and the relit strip show the right names and years, and the whole trail can
be followed to its end. They also cover wrong guesses, interrupted drives and zooms, the keys, two
tabs, damaged saves and a phone's screen. How the drawings look was only checked by eye.

## The code

| In site/src | |
|-|-|
| rules/ | The simulation, weathering, notes, story and leads. It has no vars or views, and holds all the claims. Start at highway.stet. |
| scene/ | The SVG: landscape, roofs, paint, neon, and an alphabet of single strokes. |
| panels/, notebook/ | The dashboard and the notebook. |
| journal, trip, lens, night, guessing | The page's state. |

Saved notes name a sign by its place and its name. So a change to the simulation, or to the order of
its random draws, makes new highways on which old notes count for nothing.

Of Stet's parts, it uses the look, zoomable, tabs, dialog, combobox, shortcuts and icons. It leaves
extra/data_table, since the directory is a page of names to press, with no columns to sort, and
toasts, since a verdict belongs beside the letters that it's about.
