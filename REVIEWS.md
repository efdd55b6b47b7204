# Reviews

## 2027-01-09, at fcc5a84

Three bugs, all in courses that the measurer has filed. No course that I saw was broken, closed or
short. Each case below begins from a first visit, and was seen on the page.

### What I tried

- In Chromium: 40 drawn races with new seeds, followed on the plan by the project's checker; odd
  distances and the edges at 100 m and 100 km; 60 filed courses at 100 km; a 40-letter name; a
  phone's width; dragging the zoomed plan; pressing Enter twice on a reading; and random clicking.
- In the simulated browser: two tabs filing one name, and storage that's full, which the page
  reports.
- Without the page: 16,000 drawn sessions of 40 steps, which changed the race, measured, set marks,
  filed and came back. I also measured, marked and filed every finalist at each 100 m up to 22 km,
  with leeways of 0, 6 and 20 m. Nothing panicked, and setting a mark never changed its own course.
- I didn't print, or kill the browser.

### Bugs, worst first

**1. Working on another race moves a filed course's turnaround, and its set marks no longer count.**

- Input: give a leeway of 20 m, type 9.5 km, choose the Riverside 5K, set all nine marks, and file
  it as "Club race". Click 5K, choose the Riverside 5K and set km 1, which is on Mill Bridge. Type
  9.5 km again, and choose "Club race".
- Right answer: as it was filed. That's 9,590.16 m, turning on Towpath 41.36 m from Town Bridge,
  with all nine marks set. README.md says that a route turns at its own mark's nail "only when no
  other will do, also once it's filed". The old nail still does, and nothing on its block has
  changed.
- What it did: 9,540.96 m and "Turnaround pulled back 6.15 m", which is at km 6's nail. Eight of the
  nine marks are to be set again, with 164.08 m of riding. There's no warning, a reload doesn't
  help, and "Your files" still says 9,590.16 m. The "River 8K" of views/leeway.tests goes from
  8,020.00 m to 8,000.00 m in the same way, once the Riverside 5K's nail is set at 5K.

**2. A course that doubles back is said to have no turnaround.**

- Input: type 2.84 km, choose the Heron Park 5K, and file it as "Lake loop". Close "Lake Path, The
  Boathouse to Willow Gate", and choose "Lake loop".
- Right answer: a course that doesn't turn back on itself, or one whose turnaround is named and
  drawn. The measurer has to mark the spot where the runners turn, or they'll run short.
- What it did: it offers 2,862.92 m with nothing to measure. Pieces 3 and 4 run 226.40 m along Lake
  Path to Willow Gate and straight back. The table and the card say "No turnaround", and the plan
  has only a sharp turn's sign there.
- It can also give two turnarounds and show one. Type 4.6 km, file the Beacon Hill 8K, and close
  "The Crescent, Kiln Rise to Quarry Road". The filed course's card has a turnaround on Cooper
  Street, and nothing on the 603.60 m up East Road to Cliff Road and back, in pieces 8 to 11.

**3. "Add to files" can put a different course on the card, under the new name.**

- Input: type 3 km, choose the Old Town Circuit and set its nail. Type 6 km, set its nail and all
  five marks, and file it as "Town 6K".
- Right answer: "Town 6K" is the course that was just filed, since the race hasn't changed and it
  needs no measuring. That's three laps and 6,000.03 m, with its turnaround staying put and every
  mark set.
- What it did: beside "Town 6K is in your files", the card shows "Town 6K" as two laps and 6,000.02
  m, with "Turnaround 500.00 m farther out" and 193.11 m of riding for its marks. It asks again for
  a name to file it by. "Your files" has the right course, but the sheet is the card's.

### For the owner to decide

These follow README.md, or are gaps that it names, but each can cost the measurer work.

1. **Should a leeway change the streets of a route that's underway?** The ticket says no, and this
   is README.md's open question. At 4.99 km, set the Harbor 5K's nail and its four marks, reopen
   all, and give a leeway of 5 m. It goes back to River Walk, with five marshals for four and no
   mark set.
2. **Should a newer, nearer nail move a course whose marks are set?** With a leeway of 6 m, set the
   Harbor 5K's marks and file it. At a leeway of 0, set the Harbor 5K's nail, and go back to 6 m.
   The filed course drops from 5,011.86 m to 5,000.00 m, and two of its marks have to be set again.
3. **Should the page say when a reading ends a route that's underway?** At 4.99 km, close "High
   Street, Station Road to Cooper Street" and "Rope Walk, Chapel Street to Station Road". The
   Esplanade 4 Miler is a loop of 5,035.80 m. Read Station Road as 285.97 m, which takes it over 1%.
   The card changes to another route and start, which doesn't use that block and has 48.95 m more to
   measure.
4. **Should the search try harder?** In bug 3, the Old Town Circuit at 6 km asks for 106.98 m,
   though two laps of the 3 km that was just measured need nothing. At 10K it asks for 106.98 m too,
   where another start in the area, Station Road & Park Avenue, needs 46.48 m.
5. **Should removing a nail spare a later one that wasn't measured from it?** Set the Harbor 5K's
   nail at 5 km and then at 4.8 km, where it's 21.01 m from Stadium Way and is measured from there.
   Removing the first removes both, as the dialog warns, and there's no undo.

## 2027-01-09, at 20acd3c

A second review, of what the first left alone. It found one more bug, a small one in printing, and
no course that was broken, closed or short. The code hasn't changed, so bugs 1 to 3 are still open,
and the numbers here go on from the first review's. Each case begins from a first visit, and was
seen in Chromium.

### What I tried

- Printing: some 300 sheets from 5 km to 100 km, on Letter and A4, and a few sideways, in dark mode
  and from a phone's width. None that I counted lacked a mark or a piece.
- On the page: double clicks on the buttons that record and remove, which act once; whether each
  block is the one under the pointer; odd names for a course; a notebook that's cut short, and one
  in an older form; a closure from a second tab while the sheet is open; and paging through 43 filed
  courses, whose search took about a second with the widest start area and no marshals allowed.
- Killing the browser. A nail that was set 2 seconds before was lost, and one set 8 seconds before
  was kept. Of two marks that a script set in two tabs at the same instant, one was lost, and both
  tabs showed it as not set. I count neither as a bug.
- Without the page: 130,000 drawn races with up to 16 closures, in tens of thousands of which the
  finalist was then measured and filed, often under limits. Twice a reading ended its own route, as
  in question 3. Also 3,000 drawn sessions of 40 steps, which mixed limits, start areas, leeways,
  readings up to 10% out, and removing nails, readings and courses. Nothing panicked, and no
  notebook became unreadable. Setting a nail or a mark never changed its own course, and a course
  that had just been filed never needed measuring.
- I didn't try another browser, or a real printer.

### Bugs

**4. A long sheet that's been scrolled prints with a gap, which can be a whole empty page.**

- Input: in a window of 1440 by 900, type 100 km and open the Riverside 5K's sheet. Drag the
  scrollbar of its pieces about halfway down, and print on Letter.
- Right answer: the same printout as before scrolling. README.md says that the sheet "prints with no
  page left empty".
- What it did: each of 12 drags left about a page of blank paper in the middle of the pieces, near
  the row that was on the screen. It's usually split over two pages. With piece 185 at the top, page
  11 of 18 had only the columns' headings, between pieces 178 and 179. No piece was lost, but it
  looks as if some were.
- A drag is hard to repeat exactly, so here's a case for a script. Type 100 km, click "Both", and
  open the Esplanade 4 Miler's sheet. Scroll `.pages` to its end, and set the `scrollTop` of
  `.pieces` to 0.8 of its `scrollHeight`. Page 17 of 20 is empty. The Harbor 5K at 42.195 km gets a
  smaller gap that way. Scrolling with the wheel left none.

### For the owner to decide

6. **Should an old course keep a route underway for each distance?** Choose the Riverside 5K, and
   set its nail and its four marks. It's three laps, turning on Mill Bridge. Click 10K, set that
   course's nail, and click 5K again. It's now two laps, turning on North Road, with no mark set and
   178.52 m of riding. There's no warning, and the marked course hadn't been filed, so its card and
   sheet are gone. Removing the 10K's nail brings it back. Only looking at the 10K does no harm.
   README.md keeps a route "while the distance is the same", but a club with a 5K and a 10K would
   meet this.
7. **Should Backspace reopen a street, with no undo?** Type "Hi" among the closures, and press
   Backspace three times. The third reopens North Bridge, and that's saved. The Riverside 5K, which
   crosses it, becomes the first finalist, with nothing to measure. Each further press reopens
   another block, though holding the key doesn't. "Reopen all" has a notice and an undo, and this
   has neither.
8. **Should a course that's too long be offered a short cut?** Reopen all, and type 3.2 km. The
   Beacon Hill 8K is ruled out, at "Still 4,600.80 m". Close "The Crescent, Kiln Rise to Quarry
   Road", and it's a finalist of 3,200.00 m, on streets that were open all along. README.md says
   that no corner is cut, so a closure can be the only way to be shown such a course.
9. **Should two files be able to look alike?** Set the Harbor 5K's nail, and file it under the same
   name with two spaces in the middle. The finalists then have two rows that read "Harbor 5K". A
   name that's only a zero-width space is taken too.
10. **Should a phone's sheet open on its heading?** At 390 by 844 or 360 by 740, it opens scrolled
    just past "Measurement sheet: 5,000.00 m is an estimate".
