# Reviews

Of the bugs below, only "One arrow key can dig a canal across the island" is still open. The owner has
allowed Turkish dotless capitals to count as different, and let all under "For the owner to decide" stand.

## 2027-01-08, at 98dc2bd

I drove the built page in Chromium by mouse and keyboard, at 1366 by 768 and at a phone's size. I tried
odd and long names, keys inside the dialog, 22 renames undone and redone, a tilt in the past, saved
and cut files, canceled reloads, two tabs, a hidden tab and a log of 154 lines. I also ran
`teach` from `land/lessons.tests` on 270 more islands, gave five islands 400 tilts or map-wide strokes
each, and waited for the first capture on 120. Nothing panicked, and no ground was lost.

### Bugs, worst first

1. **Only looking at the past destroys the lesson that the browser keeps.**
   - Input: have a lesson kept (mine was island 13 at year 600,000, with a rename and a hill). Reload,
     and press Cancel. Click the timeline once, wait two seconds, and reload.
   - Right: the lesson comes back. The README says that it "stays until that island is played or
     changed", and so does the message on the page. The click did neither: the page still showed
     year 0 of 0, paused, with nothing to undo. Without the click, the lesson does come back.
   - Seen: island 13 in year 0 of 0. The lesson is gone for good, with no warning.
   - Two tabs lose work too. Open a kept lesson in both. In the first, tilt and rename a river. In the
     second, only choose line 1. Reload the first, and its tilt and name are gone. The README says that
     the browser keeps the lesson of "the tab that changed last", and that looking changes nothing.

2. **A canal can steal a whole river with no line in the log.**
   - Input: pause, and enter island 1037. With Dig, drag quickly along the south coast, through the
     cells (76, 164), (112, 164), (148, 163), (184, 162) and (220, 161). The map is 256 by 192 cells.
   - Right: a line that says "The Moss robs the Woad". The README gives one to each theft of 3 km² or
     more above 40 m, and says that no large valley is renamed unless the log says why.
   - Seen: a drop at (191, 147) went "down the Woad, which drains 19 km²", and now goes "down the
     Moss". Rename no longer offers the Woad. The log has the Moss robbing the Linden and the Damson,
     and nothing of the Woad.
   - The project's own check fails on this, in `teach(1037, 40)`, where 17 km² of the Woad turns at
     125 m in year 11,000. It also fails in `teach(2138, 40)`, where the Madder takes the Bracken
     (11 km²) in year 1,500. Both lessons show the same when opened in the page.

3. **A lesson all but stops opening while its tab is hidden.**
   - Input: have island 13 kept at year 1,500,000. Reload, and switch to another tab while it opens.
   - Right: it's ready in about the 21 seconds that it takes in view. The README says that opening
     takes as long as playing the lesson through, and a teacher won't sit and watch a long one.
   - Seen: 18% after 100 seconds, and 20% after five minutes. Back in view, it needed another 20
     seconds. A file of 5,000,000 years, which should take 70 seconds, was at 6% after eight minutes.

4. **Two kinds of name that the README refuses are accepted.** These are small.
   - Rename the Heron to U+2800, the blank that people paste for an empty name. Nothing of it shows, so
     it should be refused. The log says "The   robs the Madder".
   - Rename the Willow "Işık", and the Sorrel "IŞIK", which is the same Turkish word in capitals.
     Capitals don't make a name different, so the second should be refused. Both are accepted.

### For the owner to decide

The README allows each of these, but they could mislead a class.

- **A river that shares a mouth is called by the other's name.** On the opening island in year 485,000,
  the Speedwell has 57 km² of its own. It isn't lettered, and a drop in it, at (193, 52), goes "down the
  Damson". If you've called it the Teifi, your name leaves the map too, with no line to say why.
- **A tug of war can end with the log naming the wrong winner.** In `teach(2155, 10)`, line 47 has the
  Rowan robbing the Campion. The Campion takes all 11 km² of the Rowan 1,500 years later, with no line.
- **A line's area can be half of what changed color.** On island 2138 in year 0, a quick dig from
  (189, 28) to (232, 132) gives the Madder the valley of the Bracken, which drained 11 km². Its line
  says 5 km².
- **Letters that look alike in two alphabets count as different.** With a Cyrillic М and а in the
  Heron's new name, line 3 says "The Маdder robs the Madder".

## 2027-01-08, at 90fd1c2

The code is as the review above found it, so I looked elsewhere. I followed whole valleys from before
one tilt or one hill until their lakes had drained, on 20 islands. In the built page, in Chromium with
a GPU in software, I tried 17 window sizes, touch, the mouse and keys together, keys while a lesson
opens, odd island numbers, one file opened twice, a crash of the GPU's process, and the Back button.
Nothing panicked, and the ledger always balanced. Places are cells of the 256 by 192 map.

### Bugs, worst first

1. **After one tilt or one hill, the largest captures often have no line in the log.**
   - Input: pause, enter island 13, and tilt in year 0. Play to year 100,000.
   - Right: a line that says "The Heron robs the Madder", with its pin. The README says that no large
     valley is renamed unless the log says why, even while a teacher is damming and tilting. Its rules
     for hollows and for the smallest river's name may allow each step, but not that result.
   - Seen: a drop at (100, 125) goes "down the Madder, which drains 340 km²" before the tilt. Then it
     goes "into a closed hollow", and from year 31,500 "down the Heron, which drains 294 km²". So 262 km²
     have gone from pink to blue, and the Madder is still lettered beside its scar. The log has three
     lines, and none names either river. There's no pin or mark to go back to.
   - A hill does it too. On island 13 in year 10,000, hold Raise hills at (210, 83) for about half a
     second, and play to year 260,000. A drop at (128, 90) went down the Juniper (218 km²), and now goes
     down the Primrose (394 km²). No line names the Juniper.
   - On island 4, tilt in year 10,000, and play to year 110,000. The Madder's 449 km² are now nearly all
     the Amber's, and the Juniper's 210 km² the Rowan's. No line has either as its victim.
   - It's common. By `stet eval`, I tilted islands 1 to 20 once, in year 10,000 or 60,000, and waited
     100,000 years. In 17 of those 40 lessons, over 140 km² of a river had another name, and no line had
     it as the victim. I also put one hill 10 or 18 cells up each of the four largest rivers of islands
     1, 4 and 13, and waited 250,000 years. In 12 of those 24, the same was true of over 100 km².

2. **On a large phone that's held sideways, the map shrinks to a thumbnail, or to nothing.**
   - Input: open the page on a touch screen of 915 by 412. Then try 915 by 330, which leaves room for
     the browser's own bars.
   - Right: a map that can be read and drawn on, since the page is meant to work on a phone. At 896 by
     412 it's 309 pixels high, and the page scrolls.
   - Seen: at 915 by 412 the map is 74 pixels high, its names can't be read, and the page doesn't
     scroll. At 932 by 340 it's 41 pixels high. At 915 by 330 there's no map at all.

3. **One arrow key can dig a canal across the island.** This is small, and Undo takes it back.
   - Input: choose Dig, and Tab to the map. With the mouse resting at (60, 160), hold Space. Move the
     mouse off the map, and press the right arrow once.
   - Right: the spade moves two cells, as it does at any other press of that key.
   - Seen: it jumps to the middle of the map, and digs all the way there. The trench is 24 km long, and
     cuts the Madder and the Primrose in two.

### For the owner to decide

The README allows each of these.

- **A click that changes no ground still drops the future.** At 1366 by 768, go back to year 42,500 of
  600,000, and click the blank space between the panel and the map. Raised stays at 0.0, but the lesson
  now ends there, and 22 of its 23 lines are gone. Undo brings them back, unless you've reloaded.
- **A finger can't drop a raindrop without using a tool.** The panel says "point at the map to drop it".
  On a phone, that tap raises a hill, and in the past it drops the future. So does a pinch to zoom.
- **A tilt turns most of the map gray.** On the opening island in year 0, it puts 1,206 of 1,740 km² in
  closed hollows, and only the Heron is still lettered. It was over half the land on all 20 islands. The
  button says only that it will "wake its rivers".
- **A capture may hardly change the color.** In bug 1's first lesson, flip line 3, "The Copper robs the
  Sorrel". Its 48 km² go from one orange to a slightly lighter one.
