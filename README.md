# Notices That Stay Put

Passing phones keep a notice alive around the place it concerns, with no server, by handing it from
people leaving to people arriving. This command simulates that. Given a street map, walks and
notices, it shows who was told in time and when each notice died out.

    stet build
    tmp/main example/town.map example/morning.walks example/morning.notices

The report has a section for each notice. This is the first:

    entrance: The entrance has moved to the garden.
    Posted by guard at 10:00:00, for 160 m around museum, until 10:45:00.
    Died out early at 10:22:49, when farah carried the last copy out of the area.
    10 visitors: 7 in time, 0 too late, 3 never told.

    walker    entered   told      by        at home point  result
    ana       10:01:07  10:02:07  guard     10:03:24       in time
    chen      10:05:12  10:13:25  dara      10:13:41       in time
    bruno     10:05:31  10:07:59  ana       10:08:13       in time
    ferryman  10:05:37  10:08:29  ana       10:08:45       in time
    dara      10:09:10  10:09:56  ferryman  10:11:13       in time
    emil      10:09:32  -         -         -              never told
    goran     10:15:13  10:16:31  dara      10:18:07       in time
    farah     10:15:25  10:20:06  goran     10:20:23       in time
    hana      10:22:31  -         -         10:25:13       never told
    ivo       10:31:16  -         -         10:33:29       never told

A walker is in time unless they reached the notice's home point before they were told.

| Option | Default | |
|-|-|-|
| `--range METERS` | 20 | how far a phone's radio reaches |
| `--capacity N` | 8 | how many notices a phone holds |
| `--loss PERCENT` | 10 | how many messages are lost |
| `--delay SECONDS` | 0 | the longest that a message is held up |
| `--seed N` | 1 | chooses which are lost or held up. The same seed gives the same report |

It exits with 1 for a mistake in a file, 2 for a wrong option or a file that can't be read, and 3 if
output was lost.

## The files
Each has one statement on a line. Blank lines, and lines that begin with `#`, are skipped.

**The map** has places, at X and Y in meters, and streets that run straight from each of their
places to the next. A place comes before the streets that use it.

    place station -200 -120
    place square 0 -120
    place museum 0 0
    street station square museum

**A walk** takes the shortest way to each place on its route, at a speed in meters a second. The
walker's phone is on from the start of the walk to its end.

    walk guard at 10:00 speed 1.2 route museum wait 1m station

**A notice** is posted by a walker who is in its area at that time.

    notice entrance by guard at 10:00 home museum radius 160 lifetime 45m says Use the garden door.

## What each phone does
A phone (src/phone.stet) knows the time, its own position and what it hears. Each second, it:

1. Drops the notices that have expired.
2. Broadcasts a beacon, which says how it's moving, what it holds and whether it has room.
3. Sends one copy to one neighbor, picking the copy that's worth most. That's the receiver's likely
   stay in the area, divided by one more than the number of nearby holders. The stay assumes that
   they keep their speed and heading, and counts for at most ten minutes, or until the notice expires.
4. Accepts a copy that arrives if it's in the area and the notice is live. If it's full, it drops a
   notice whose area it has left, or else whichever is worth least, which may be the new one. Its
   owner is told either way.

## What's proved and what's tested
Proved of every phone, by its own position and clock, whatever it hears:
- It sends or accepts a copy only while it's inside the area and the lifetime hasn't ended. It sends
  only to a phone whose beacon put it inside too.
- It never holds an expired notice. What it sends is exactly a notice that it holds, and what it
  keeps is exactly what it was given, so handing a notice on never extends its lifetime.
- It never holds more than its capacity, and drops a live notice only when it's full. If it has left
  the area of any notice that it holds, it drops none whose area it's still in.
- If there's a copy that it may send to a neighbor who wants it, it sends one, and no other is worth
  more. Working out who's in contact, who wants what, and a copy's worth is only tested.

Only tested: which notice a full phone drops when those rules leave it a choice, the radio, the
walks, reading the files and the report. On random towns with lost and late messages, tests check
the first three rules above against where the walkers really were, and each outcome against a record
of the whole run.

A city with 3,000 walkers and 100 notices takes about 6 seconds. Time grows with the square of how
many phones are in range of each other: two minutes of 1,000 people on one spot takes about 20.
