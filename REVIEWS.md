# Reviews

## 2027-01-07, at a39650f
**No bug found.**

### What I tried
- About 4,000 random towns against a second model of the phones and the report, written in Python
  after reading the code. They had updates, withdrawals, urgent notices, room for 1 to 3, posts in
  the same second, waits of `0s` and places on top of each other. With no loss or delay, every line
  matched. With losses and delays of up to 200 s, I only checked that none crashed.
- Odd files: CRLF, a byte order mark, empty, not UTF-8, a folder, a pipe, control characters and
  wide letters in names, `urgent` and `says` as names and as text, and a line given twice.
- The edges of each number, time, duration and option, the corners of the map, the end of the clock,
  and a full disk. README.md's examples give the reports that it shows.
- Large inputs, whose times are under 5 below.

### For the owner to decide
None of these breaks a rule, but each could hurt a user. The first four use `--loss 0`, this map and
this first notice:

    place a 0 0
    place b 60 0
    street a b

    notice flood by g at 10:00 home a radius 50 lifetime 1h urgent says Flood

1. **Offers are sent ahead of a warning, so a passer-by can miss it.** The ticket keeps sending as
   it was. Add seven notices like
   `notice o1 by g at 10:00 home a radius 500 lifetime 1h says Sale`, and these walks:

       walk g at 10:00 speed 1 route a wait 1h
       walk v at 10:01 speed 5 route b a b

   v is told of all the offers first, and of the flood at 10:01:15, three seconds too late. Without
   the offers it's 10:01:08. Should urgent notices be sent first?

2. **With `--delay`, a phone sends the same copy again in every second** until a beacon shows that
   it has arrived, and its other notices wait. Take the files in 1, with v at speed 1.4. With no
   delay, v gets all eight notices in time. With `--delay 5`, v gets two in time, and is never told
   of the flood. Should a phone move on to another copy while one is on its way?

3. **A warning is lost for good by stepping out of its area for 19 seconds.** This is the open
   question in NOTES.md. With `--capacity 1`:

       walk g at 10:00 speed 1 route a b a wait 1h
       walk s at 10:00 speed 1 route b wait 1m
       walk v at 10:10 speed 1 route b a

       notice sale by s at 10:00:51 home b radius 20 lifetime 1h says Sale

   g drops the flood for the sale, so it dies at 10:00:51 and v is never told. The report only says
   that g carried it out. With `--capacity 2` it comes back, and v is in time.

4. **A full phone doesn't ask for a warning back, though all that it holds is an offer.** The ticket
   keeps asking as it was. With `--capacity 1`:

       walk g at 10:00 speed 1 route a wait 5m
       walk s at 10:00 speed 1 route a wait 1h
       walk v at 10:10 speed 1 route b a

       notice sale by s at 10:01 home a radius 50 lifetime 1h says Sale

   Posting the sale costs s the flood. s stands beside g for four more minutes without getting it
   back, so it dies at 10:05:01. v is told of the sale, and never of the flood. Should an ordinary
   notice count as room for an urgent one?

5. **Large maps and many notices take minutes,** and README.md doesn't warn of either. These are
   for 3,000 walkers crossing a city, with 100 notices, which takes 6 s on 900 places:

   | Change | Time |
   |-|-|
   | a place at every meter of the same streets (87,000 places) | 24 s |
   | a place at every 25 cm (348,000 places) | 100 s, and 850 MB |
   | a grid of 250,000 corners, where the time goes on reading the walks | 110 s |
   | 1,000 notices | 50 to 60 s |
   | 1,000 notices, with `--capacity 1000` | 135 s |

6. **A file whose lines end in a bare carriage return is read as one line.** In a notices file, the
   later notices become part of the first one's text, with no error.

## 2027-01-07, a second review, at 070374c
**One bug found.**

### The bug: a notice is said to have died half an hour before a phone hands it on
Run these three files with `--capacity 1 --loss 0`:

    place a 0 0
    place b 60 0
    place c 40 0
    street a c b

    walk g at 10:00 speed 1 route a b wait 30m a
    walk s at 10:10 speed 1 route c wait 1h

    notice door by g at 10:00 home a radius 50 lifetime 1h says Closed
    notice flood by s at 10:10 home a radius 50 lifetime 1h urgent says Flood

g carries the door notice out at 10:00:51 and back in at 10:31:10. In that second g tells s of it,
and then drops it for the flood. **The program's section contradicts itself:**

    Died out early at 10:00:51, when g carried the last copy out of the area.
    1 visitor: 1 in time, 0 too late, 0 never told.

    walker  entered   told      by  at home point  result
    s       10:10:00  10:31:10  g   -              in time

**The right answer** is that it came back, and died when g dropped it:

    Missing from its area for 1819s in all, but came back.
    Died out early at 10:31:10, when g had a full phone, which dropped the last copy in the area.

NOTES.md says that "a notice isn't said to have died while a phone in its area still had it"
(rule 6), and that "a copy that's carried out and back in revives the notice". That phones are looked
at once a second doesn't excuse it: g was in the area at a whole second, and sent a copy from there.
With `--range 9` they meet a second later, and the report has both of those lines, with 10:31:11.

It's rare. Nobody was told after a reported death in eight runs of test/city.sh's city, with room
for 1 to 8, with and without urgent notices.

### What I tried
- Losses and delays, which the first review only checked for crashes. About 4,800 random towns ran
  against a Python model with the same random numbers, written after reading the code. They had up
  to 100% loss, delays up to 100 s, ranges from 1 cm, interleaved versions, urgent notices, and maps
  at the limit of the coordinates. Every line matched, so the model shares the bug above. I found it
  by looking for people who were told after a death.
- Walking crowds, stale news that never meets its update, and the example town with 200 seeds.
- Other large shapes: 100,000 walkers who each post a notice (6 s), a route that names 200,000
  places, 30 quiet days after a crowd of 20,000, 300 dead notices for 30 days (4 s), and 300 people
  on one spot for two hours (27 s).

### For the owner to decide
None of these breaks a rule. The first three use `--loss 0` and this map:

    place a 0 0
    place b 200 0
    place c -200 0
    street b a c

1. **In a walking crowd, more holders hardly help, and a worse radio does better.** Holders who hear
   the same people all send to those who will stay longest, and only ties are spread out. Take 200
   walks, one for each S from 0 to 9 and each K from 30 to 49:

       walk g at 10:00 speed 1 route a wait 1h
       walk vS_K at 10:05:0S speed 1.K route b c

       notice door by g at 10:00 home a radius 100 lifetime 1h says Closed

   | Change | Of the 200, in time |
   |-|-|
   | none | 135 |
   | 49 more people stand at a from 10:01, and hold the notice | 140 |
   | those 49, and `--loss 50` | 196 |
   | g alone, and radius 2000, so that all the stays tie | 200 |

   Should holders spread out over receivers whose stays are nearly equal?

2. **Someone who believes stale news and stays away isn't counted as misled.**

       walk g at 10:00 speed 1 route b wait 1h
       walk h at 10:05 speed 1 route a wait 1h
       walk v at 10:10 speed 1 route b wait 1m

       notice door by g at 10:00 home a radius 200 lifetime 1h says Closed
       update door by h at 10:05 says Open

   g gives v "Closed" five minutes after it stopped being true. v's only row says `never told`, and
   the totals say `0 misled`. Should the report show who was given a version after it was replaced?

3. **A withdrawn warning goes on crowding out live notices until it expires.** With `--capacity 1`:

       walk g at 10:00 speed 1 route a wait 1h
       walk s at 10:00 speed 1 route a wait 10m
       walk v at 10:20 speed 1 route b a

       notice flood by g at 10:00 home a radius 100 lifetime 1h urgent says Flood
       withdraw flood by g at 10:01
       notice door by s at 10:05 home a radius 100 lifetime 1h says Closed

   g keeps the withdrawal, so the door notice dies at 10:10:01. v is told that a flood they never
   heard of is withdrawn, and never of the door. The ticket asks for withdrawals to be this urgent.

4. **`--delay` takes a lot of memory in a crowd,** and README.md doesn't warn of it. Its two minutes
   of 1,000 people on one spot take 140 MB with no delay, 350 MB with `--delay 5`, and 2.7 GB with
   `--delay 60`.
