# Reviews

## 2027-01-09, at fcc5a84

Three bugs, all in courses that the measurer has filed. No course that I saw was broken, closed or
short. Each case below begins from a first visit, and was seen on the page.

### What I tried

- In Chromium: 40 drawn races with new seeds, followed on the plan by the project's checker; odd
  distances and the edges at 100 m and 100 km; 60 filed courses at 100 km; a 40-letter name; a
  phone's width; dragging the zoomed plan; pressing Enter twice on a reading; and random clicking.
- In the simulated browser: two tabs filing one name, and storage that's full, which the page
  reports.
- Without the page: 16,000 drawn sessions of 40 steps, which changed the race, measured, set marks,
  filed and came back. I also measured, marked and filed every finalist at each 100 m up to 22 km,
  with leeways of 0, 6 and 20 m. Nothing panicked, and setting a mark never changed its own course.
- I didn't print, or kill the browser.

### Bugs, worst first

**1. Working on another race moves a filed course's turnaround, and its set marks no longer count.**

- Input: give a leeway of 20 m, type 9.5 km, choose the Riverside 5K, set all nine marks, and file
  it as "Club race". Click 5K, choose the Riverside 5K and set km 1, which is on Mill Bridge. Type
  9.5 km again, and choose "Club race".
- Right answer: as it was filed. That's 9,590.16 m, turning on Towpath 41.36 m from Town Bridge,
  with all nine marks set. README.md says that a route turns at its own mark's nail "only when no
  other will do, also once it's filed". The old nail still does, and nothing on its block has
  changed.
- What it did: 9,540.96 m and "Turnaround pulled back 6.15 m", which is at km 6's nail. Eight of the
  nine marks are to be set again, with 164.08 m of riding. There's no warning, a reload doesn't
  help, and "Your files" still says 9,590.16 m. The "River 8K" of views/leeway.tests goes from
  8,020.00 m to 8,000.00 m in the same way, once the Riverside 5K's nail is set at 5K.

**2. A course that doubles back is said to have no turnaround.**

- Input: type 2.84 km, choose the Heron Park 5K, and file it as "Lake loop". Close "Lake Path, The
  Boathouse to Willow Gate", and choose "Lake loop".
- Right answer: a course that doesn't turn back on itself, or one whose turnaround is named and
  drawn. The measurer has to mark the spot where the runners turn, or they'll run short.
- What it did: it offers 2,862.92 m with nothing to measure. Pieces 3 and 4 run 226.40 m along Lake
  Path to Willow Gate and straight back. The table and the card say "No turnaround", and the plan
  has only a sharp turn's sign there.
- It can also give two turnarounds and show one. Type 4.6 km, file the Beacon Hill 8K, and close
  "The Crescent, Kiln Rise to Quarry Road". The filed course's card has a turnaround on Cooper
  Street, and nothing on the 603.60 m up East Road to Cliff Road and back, in pieces 8 to 11.

**3. "Add to files" can put a different course on the card, under the new name.**

- Input: type 3 km, choose the Old Town Circuit and set its nail. Type 6 km, set its nail and all
  five marks, and file it as "Town 6K".
- Right answer: "Town 6K" is the course that was just filed, since the race hasn't changed and it
  needs no measuring. That's three laps and 6,000.03 m, with its turnaround staying put and every
  mark set.
- What it did: beside "Town 6K is in your files", the card shows "Town 6K" as two laps and 6,000.02
  m, with "Turnaround 500.00 m farther out" and 193.11 m of riding for its marks. It asks again for
  a name to file it by. "Your files" has the right course, but the sheet is the card's.

### For the owner to decide

These follow README.md, or are gaps that it names, but each can cost the measurer work.

1. **Should a leeway change the streets of a route that's underway?** The ticket says no, and this
   is README.md's open question. At 4.99 km, set the Harbor 5K's nail and its four marks, reopen
   all, and give a leeway of 5 m. It goes back to River Walk, with five marshals for four and no
   mark set.
2. **Should a newer, nearer nail move a course whose marks are set?** With a leeway of 6 m, set the
   Harbor 5K's marks and file it. At a leeway of 0, set the Harbor 5K's nail, and go back to 6 m.
   The filed course drops from 5,011.86 m to 5,000.00 m, and two of its marks have to be set again.
3. **Should the page say when a reading ends a route that's underway?** At 4.99 km, close "High
   Street, Station Road to Cooper Street" and "Rope Walk, Chapel Street to Station Road". The
   Esplanade 4 Miler is a loop of 5,035.80 m. Read Station Road as 285.97 m, which takes it over 1%.
   The card changes to another route and start, which doesn't use that block and has 48.95 m more to
   measure.
4. **Should the search try harder?** In bug 3, the Old Town Circuit at 6 km asks for 106.98 m,
   though two laps of the 3 km that was just measured need nothing. At 10K it asks for 106.98 m too,
   where another start in the area, Station Road & Park Avenue, needs 46.48 m.
5. **Should removing a nail spare a later one that wasn't measured from it?** Set the Harbor 5K's
   nail at 5 km and then at 4.8 km, where it's 21.01 m from Stadium Way and is measured from there.
   Removing the first removes both, as the dialog warns, and there's no undo.
