# Notices That Stay Put

Passing phones can keep a notice alive around the place it concerns, with no server, by handing it
from people leaving to people arriving. A tourist with no mobile data could then still learn that a
museum's entrance has moved. This command simulates that. Given a street map, walks and notices, it
shows who was told in time and when each notice died out.

## Running it
These commands build the program, and run it on the example town:

    stet build
    tmp/main example/town.map example/morning.walks example/morning.notices

The report has a section for each notice. This is the first:

    entrance: The entrance has moved to the garden.
    Posted by guard at 10:00:00, for 160 m around museum, until 10:45:00.
    Died out early at 10:22:49, when farah carried the last copy out of the area.
    10 visitors: 7 in time, 0 too late, 3 never told.

    walker    entered   told      by        at home point  result
    ana       10:01:07  10:02:07  guard     10:03:24       in time
    chen      10:05:12  10:13:25  dara      10:13:41       in time
    bruno     10:05:31  10:07:58  ana       10:08:12       in time
    ferryman  10:05:37  10:08:29  ana       10:08:45       in time
    dara      10:09:10  10:09:54  ferryman  10:11:13       in time
    emil      10:09:32  -         -         -              never told
    goran     10:15:13  10:16:31  dara      10:18:07       in time
    farah     10:15:25  10:20:05  goran     10:20:23       in time
    hana      10:22:31  -         -         10:25:12       never told
    ivo       10:31:16  -         -         10:33:29       never told

A walker is in time unless they reached the notice's home point before they were told.

These options can follow the three files:

| Option | Default | |
|-|-|-|
| `--range METERS` | 20 | how far a phone's radio reaches |
| `--capacity N` | 8 | how many notices a phone holds |
| `--loss PERCENT` | 10 | how many messages are lost |
| `--delay SECONDS` | 0 | the longest that a message is held up |
| `--seed N` | 1 | chooses which are lost or held up. The same seed gives the same report |

It exits with 1 for a mistake in a file, 2 for a wrong option or a file that can't be read, and 3 if
output was lost. A closed pipe, as with `| head`, ends it quietly with 141.

## The files
Each has one statement on a line. Blank lines, and lines that begin with `#`, are skipped. A line
ends with a line feed, a carriage return, or a carriage return and a line feed.

**The map** has places, at X and Y in meters, and streets that run straight from each of their
places to the next. A place comes before the streets that use it.

    place station -200 -120
    place square 0 -120
    place museum 0 0
    street station square museum

**A walk** takes the shortest way to each place on its route, at a speed in meters a second. The
walker's phone is on from the start of the walk to its end.

    walk guard at 10:00 speed 1.2 route museum wait 1m station

Where two ways are equally short, either may be walked, but the same files always give the same one.
To choose between them, name a place on the route that's only on the one that you want.

A place is reached after the distance to it divided by the speed, rounded up to a whole second,
whether the route names it or only passes it. The distance is taken from the start of the walk, or
from the end of the last wait, even one of `0s`. Between places, the walker moves evenly. If they
reach several in one second they're at the last, but any of them can be a home point that makes them
late.

**A notice** is posted by a walker who is in its area at that time.

    notice entrance by guard at 10:00 home museum radius 160 lifetime 45m says Use the garden door.

## Updates and withdrawals
Any walker who is in the area can post the next version of a notice from an earlier line, even if
they never had it. It keeps the area and the expiry. Its time has to be after the previous version's
and before the expiry, and nothing can follow a withdrawal.

    update entrance by farah at 10:16 says The main entrance is open again.
    withdraw entrance by hana at 10:25

example/updated.notices has that update, and can be run in place of example/morning.notices. Each
version has its own section, which covers the seconds from its posting until the next version's, or
the expiry. So the first now says `Replaced at 10:16:00.`, and this is the second:

    entrance, version 2: The main entrance is open again.
    Posted by farah at 10:16:00, for 160 m around museum, until 10:45:00.
    Died out early at 10:22:49, when farah carried the last copy out of the area.
    An older version was last held in the area at 10:20:05.
    4 visitors: 0 in time, 0 too late, 3 never told, 1 misled.

    walker  entered   told      by     at home point  result
    dara    10:16:00  -         -      -              never told
    goran   10:16:00  10:20:06  farah  10:18:07       misled
    hana    10:22:31  -         -      10:25:12       never told
    ivo     10:31:16  -         -      10:33:29       never told

A walker is misled if, when they reached the home point, they had been told an older version and not
this one. Posting a version counts as being told it.

## Urgent notices
A notice with the word `urgent` just before `says` is urgent, and any other is ordinary. Updates and
withdrawals are as urgent as their notice, and it's a mistake to mark one.

    notice flood by guard at 10:00 home museum radius 100 lifetime 5m urgent says The cellar is flooded.

Urgent copies are sent before ordinary ones, and a full phone would rather lose an ordinary notice
than an urgent one, however scarce the ordinary one is. The next section has the exact order.

In example/urgent.notices, the notice about the entrance competes with a shop's offer. With
`--capacity 1` it would reach only 3 people in time if it were ordinary, but its section begins:

    entrance: The entrance has moved to the garden.
    Posted as urgent by guard at 10:00:00, for 160 m around museum, until 10:45:00.
    Died out early at 10:22:49, when farah carried the last copy out of the area.
    10 visitors: 7 in time, 0 too late, 3 never told.

## What each phone does
A phone (src/phone.stet) knows the time, its own position, what it hears and the radio's longest
delay. Each second, it:

1. Drops the notices that have expired.
2. Broadcasts a beacon, which says how it's moving, what it holds and whether it has room. It has
   room if it has a free place, or holds a notice whose area it has left.
3. Sends one copy to one neighbor who wants it, if both are in the notice's area. A neighbor is a
   phone whose beacon arrived in this second, unless it remembers a newer one from them.
4. Accepts a copy that arrives if it's in the area and the notice is live. It tells its owner of
   each version once, whether or not it keeps the copy.

A phone always wants a version that's news to its owner. It only wants back one that it gave up when
it has room.

### What it sends
It chooses the copy to send in this order (src/phone/sending.stet):

1. It sets aside copies that are on their way, unless all are. A copy is on its way if this phone
   last sent that version to that neighbor at most twice `--delay` seconds ago, lost or not. With no
   delay, none is.
2. If any that remain are urgent, it sets aside the ordinary ones, whatever their worth.
3. It picks the notice of the remaining copy that's worth most. In a tie, that's the notice that it
   has held longest, in any version.
4. Among that notice's remaining receivers, all whose likely stay is at least nine tenths of the
   longest count as tied. Each phone breaks that tie in a fixed order of its own, which spreads
   holders over a crowd.

A copy's worth is the receiver's likely stay in the area, divided by one more than the number of
nearby holders. The stay assumes that they have kept their speed and heading since their beacon was
sent. It counts from now, for at most ten minutes, or until the notice expires. The nearby holders
are the phones heard in the last 30 seconds whose latest beacon had them in the area, holding that
version or a later one.

### What it keeps
A phone always keeps what its owner posts, and keeps a copy if it has room (src/phone/keeping.stet).
With no room, it only keeps a copy that's more urgent than one that it holds, or as urgent and worth
more. Here, worth goes by its own likely stay.

When a full phone keeps a notice, it drops another. **Notices whose areas it has left go first, even
urgent ones.** Within those, and within the rest, ordinary ones go before urgent ones, then the one
that's worth least, and then the first to expire.

Versions, including withdrawals, travel and take room as notices do. A newer one takes the place of
the older one that a phone holds, and nothing else is dropped. Once its owner has been told a
version, a phone refuses older ones. Until then it goes on handing on what it has.

## What's proved and what's tested
`stet prove` checks the proofs, and `stet test --scripts` runs the tests.

**SPEC.md's three rules are proved of every phone,** by its own position and clock:
1. A notice is never copied outside its area or after its lifetime ends. A phone only sends or
   accepts a live notice inside its area, and only sends to one whose beacon put it inside too.
2. Handing a notice on never extends its lifetime. A phone sends exactly what it holds, keeps
   exactly what it was given, and never holds an expired notice.
3. A full phone drops notices whose areas it has left before any whose areas it's still in.

**These are proved too:**
- A phone asks for, keeps, drops and swaps notices, and tells its owner, as "What each phone does"
  describes. It never holds more than its capacity, and never goes back to an older version.
- A phone sends a copy whenever it can, and chooses it by the four steps, apart from breaking ties.
- An update or a withdrawal that's accepted has the area, the expiry and the urgency of the version
  that it follows. It comes after that version and before the expiry, and never after a withdrawal.
- In each second that a version's area is checked, everyone there but its poster is listed as a
  visitor, and nobody else is added. The version counts as missing exactly when no phone there ends
  the second with it, and an older one is noted exactly when a phone there does. It isn't said to
  have been lost earlier if a phone there holds it, or dropped it in that second.
- Whoever is named as losing the last copy had it at the check before, if there was one, or dropped
  it in the area in this second. The cause that's given fits where they are.
- A visitor's result follows from when they were told this version, when they were first told an
  older one, and when they reached the home point.
- On each leg of a route, the walker reaches its places in order, never sooner than their speed
  allows and less than a second later.

**Everything else is only tested:**
- Tests cover the radio, and the loop that drives the phones. So it isn't proved that a phone is
  given its true position and the radio's delay, or that what it sends arrives unchanged.
- They cover reading the files, measuring streets, finding the way, joining a route's legs and
  waits, and where a walker is in each second.
- They cover breaking ties between notices, between receivers and between last holders.
- They cover the rest of the report: which seconds are checked, the times behind each result, who
  told whom, how long a notice was missing, and the text.

Many of these tests run random towns, with lost and late messages. They check the three rules
against where the walkers really were, and compare the results with slow, plain models. Those in
src/cases/ run the whole command on small files.

A few things are checked as the program runs, such as that a version is posted inside its area and
that only visitors are told it. A bug there, or an overflow or a bad index, stops the program, which
isn't proved impossible.

## Limits
**In the report:**
- Only the exact home point counts, so nobody is late for a home that their walk only passes near. A
  home belongs on a street, at the door.
- `misled` can understate the harm. Someone whom stale news keeps away from the home point shows as
  "never told".
- With `--delay`, someone can be told of a notice after it has died. A full phone that turns down a
  late copy tells its owner, but never holds it.

**In what phones do:**
- A withdrawn urgent notice goes on crowding out ordinary ones until it expires.
- A full phone can lose an urgent notice to an ordinary one, if its owner posts that or steps out of
  the urgent one's area. It doesn't ask for it back until it has room.
- Holders don't confer, so several can pick the same receiver.
- A phone trusts all that a copy or a beacon says, and people may not walk on as it predicts.

**In time and memory:**
- Many notices, or a very large map, make a run slow. A city of 900 places, with 3,000 walkers and
  100 notices, takes about 6 seconds. It takes nearly a minute with 1,000 notices, and nearly two
  with 250,000 corners.
- Time grows with the square of how many phones are in range of each other. Two minutes of 1,000
  people on one spot takes about 20 seconds.
- In a crowd, `--delay` takes memory. Those 1,000 people need about 2.7 GB at `--delay 60`, against
  140 MB with none.
- Every second in which anyone is out is simulated, so a year of waiting takes about 5 seconds.
