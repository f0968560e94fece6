# Reviews

## 2027-01-07, at a39650f
**No bug found.**

### What I tried
- About 4,000 random towns against a second model of the phones and the report, written in Python
  after reading the code. They had updates, withdrawals, urgent notices, room for 1 to 3, posts in
  the same second, waits of `0s` and places on top of each other. With no loss or delay, every line
  matched. With losses and delays of up to 200 s, I only checked that none crashed.
- Odd files: CRLF, a byte order mark, empty, not UTF-8, a folder, a pipe, control characters and
  wide letters in names, `urgent` and `says` as names and as text, and a line given twice.
- The edges of each number, time, duration and option, the corners of the map, the end of the clock,
  and a full disk. README.md's examples give the reports that it shows.
- Large inputs, whose times are under 5 below.

### For the owner to decide
None of these breaks a rule, but each could hurt a user. The first four use `--loss 0`, this map and
this first notice:

    place a 0 0
    place b 60 0
    street a b

    notice flood by g at 10:00 home a radius 50 lifetime 1h urgent says Flood

1. **Offers are sent ahead of a warning, so a passer-by can miss it.** The ticket keeps sending as
   it was. Add seven notices like
   `notice o1 by g at 10:00 home a radius 500 lifetime 1h says Sale`, and these walks:

       walk g at 10:00 speed 1 route a wait 1h
       walk v at 10:01 speed 5 route b a b

   v is told of all the offers first, and of the flood at 10:01:15, three seconds too late. Without
   the offers it's 10:01:08. Should urgent notices be sent first?

2. **With `--delay`, a phone sends the same copy again in every second** until a beacon shows that
   it has arrived, and its other notices wait. Take the files in 1, with v at speed 1.4. With no
   delay, v gets all eight notices in time. With `--delay 5`, v gets two in time, and is never told
   of the flood. Should a phone move on to another copy while one is on its way?

3. **A warning is lost for good by stepping out of its area for 19 seconds.** This is the open
   question in NOTES.md. With `--capacity 1`:

       walk g at 10:00 speed 1 route a b a wait 1h
       walk s at 10:00 speed 1 route b wait 1m
       walk v at 10:10 speed 1 route b a

       notice sale by s at 10:00:51 home b radius 20 lifetime 1h says Sale

   g drops the flood for the sale, so it dies at 10:00:51 and v is never told. The report only says
   that g carried it out. With `--capacity 2` it comes back, and v is in time.

4. **A full phone doesn't ask for a warning back, though all that it holds is an offer.** The ticket
   keeps asking as it was. With `--capacity 1`:

       walk g at 10:00 speed 1 route a wait 5m
       walk s at 10:00 speed 1 route a wait 1h
       walk v at 10:10 speed 1 route b a

       notice sale by s at 10:01 home a radius 50 lifetime 1h says Sale

   Posting the sale costs s the flood. s stands beside g for four more minutes without getting it
   back, so it dies at 10:05:01. v is told of the sale, and never of the flood. Should an ordinary
   notice count as room for an urgent one?

5. **Large maps and many notices take minutes,** and README.md doesn't warn of either. These are
   for 3,000 walkers crossing a city, with 100 notices, which takes 6 s on 900 places:

   | Change | Time |
   |-|-|
   | a place at every meter of the same streets (87,000 places) | 24 s |
   | a place at every 25 cm (348,000 places) | 100 s, and 850 MB |
   | a grid of 250,000 corners, where the time goes on reading the walks | 110 s |
   | 1,000 notices | 50 to 60 s |
   | 1,000 notices, with `--capacity 1000` | 135 s |

6. **A file whose lines end in a bare carriage return is read as one line.** In a notices file, the
   later notices become part of the first one's text, with no error.
