# Notices That Stay Put

Passing phones keep a notice alive around the place it concerns, with no server, by handing it from
people leaving to people arriving. This command simulates that. Given a street map, walks and
notices, it shows who was told in time and when each notice died out.

    stet build
    tmp/main example/town.map example/morning.walks example/morning.notices

The report has a section for each notice. This is the first:

    entrance: The entrance has moved to the garden.
    Posted by guard at 10:00:00, for 160 m around museum, until 10:45:00.
    Died out early at 10:22:49, when farah carried the last copy out of the area.
    10 visitors: 7 in time, 0 too late, 3 never told.

    walker    entered   told      by        at home point  result
    ana       10:01:07  10:02:07  guard     10:03:24       in time
    chen      10:05:12  10:13:25  dara      10:13:41       in time
    bruno     10:05:31  10:07:58  ana       10:08:12       in time
    ferryman  10:05:37  10:08:29  ana       10:08:45       in time
    dara      10:09:10  10:09:54  ferryman  10:11:13       in time
    emil      10:09:32  -         -         -              never told
    goran     10:15:13  10:16:31  dara      10:18:07       in time
    farah     10:15:25  10:20:05  goran     10:20:23       in time
    hana      10:22:31  -         -         10:25:12       never told
    ivo       10:31:16  -         -         10:33:29       never told

A walker is in time unless they reached the notice's home point before they were told. Only
the exact point counts, so **nobody is late for a home that their walk only passes near.** A home
belongs on a street, at the door.

| Option | Default | |
|-|-|-|
| `--range METERS` | 20 | how far a phone's radio reaches |
| `--capacity N` | 8 | how many notices a phone holds |
| `--loss PERCENT` | 10 | how many messages are lost |
| `--delay SECONDS` | 0 | the longest that a message is held up |
| `--seed N` | 1 | chooses which are lost or held up. The same seed gives the same report |

It exits with 1 for a mistake in a file, 2 for a wrong option or a file that can't be read, and 3 if
output was lost. A closed pipe, as with `| head`, ends it quietly with 141.

## The files
Each has one statement on a line. Blank lines, and lines that begin with `#`, are skipped. A line
ends with a line feed, a carriage return, or a carriage return and a line feed.

**The map** has places, at X and Y in meters, and streets that run straight from each of their
places to the next. A place comes before the streets that use it.

    place station -200 -120
    place square 0 -120
    place museum 0 0
    street station square museum

**A walk** takes the shortest way to each place on its route, at a speed in meters a second. The
walker's phone is on from the start of the walk to its end.

    walk guard at 10:00 speed 1.2 route museum wait 1m station

Where two ways are equally short, either may be walked, but the same files always give the same one.
To choose between them, name a place on the route that's only on the one that you want.

A place is reached after the distance to it divided by the speed, rounded up to a whole second,
whether the route names it or only passes it. The distance is taken from the start of the walk, or
from the end of the last wait, even one of `0s`. Between places, the walker moves evenly. If they
reach several in one second they're at the last, but any of them can be a home point that makes them
late.

**A notice** is posted by a walker who is in its area at that time.

    notice entrance by guard at 10:00 home museum radius 160 lifetime 45m says Use the garden door.

## Updates and withdrawals
Any walker who is in the area can post the next version of a notice from an earlier line, even if
they never had it. It keeps the area and the expiry. Its time has to be after the previous version's
and before the expiry, and nothing can follow a withdrawal.

    update entrance by farah at 10:16 says The main entrance is open again.
    withdraw entrance by hana at 10:25

example/updated.notices has that update, and can be run in place of example/morning.notices. Each
version has its own section, which covers the seconds from its posting until the next version's, or
the expiry. So the first now says `Replaced at 10:16:00.`, and this is the second:

    entrance, version 2: The main entrance is open again.
    Posted by farah at 10:16:00, for 160 m around museum, until 10:45:00.
    Died out early at 10:22:49, when farah carried the last copy out of the area.
    An older version was last held in the area at 10:20:05.
    4 visitors: 0 in time, 0 too late, 3 never told, 1 misled.

    walker  entered   told      by     at home point  result
    dara    10:16:00  -         -      -              never told
    goran   10:16:00  10:20:06  farah  10:18:07       misled
    hana    10:22:31  -         -      10:25:12       never told
    ivo     10:31:16  -         -      10:33:29       never told

A walker is misled if, when they reached the home point, they had been told an older version and not
this one. Posting a version counts as being told it.

## Urgent notices
A notice with the word `urgent` just before `says` is urgent, and any other is ordinary. Updates and
withdrawals are as urgent as their notice, and it's a mistake to mark one.

    notice flood by guard at 10:00 home museum radius 100 lifetime 5m urgent says The cellar is flooded.

A full phone would rather lose an ordinary notice than an urgent one, however scarce the ordinary
one is. There are two exceptions: **a notice whose area it has left still goes first, even an urgent
one,** and what its owner posts is always kept. Urgent copies are also sent before ordinary ones.
Urgency doesn't change what phones ask for.

In example/urgent.notices, the notice about the entrance competes with a shop's offer. With
`--capacity 1` it would reach only 3 people in time if it were ordinary, but its section begins:

    entrance: The entrance has moved to the garden.
    Posted as urgent by guard at 10:00:00, for 160 m around museum, until 10:45:00.
    Died out early at 10:22:49, when farah carried the last copy out of the area.
    10 visitors: 7 in time, 0 too late, 3 never told.

## What each phone does
A phone (src/phone.stet) knows the time, its own position, what it hears and the radio's longest
delay. Each second, it:

1. Drops the notices that have expired.
2. Broadcasts a beacon, which says how it's moving, what it holds and whether it has room.
3. Sends one copy to one neighbor who wants it, if both are in the notice's area.
4. Accepts a copy that arrives if it's in the area and the notice is live. If it's full, it drops a
   notice whose area it has left, or else the ordinary one that's worth least, or if all are urgent,
   whichever is worth least. That may be the new one. Its owner is told either way.

It chooses the copy to send in this order:

1. It sets aside copies that are on their way, unless all are. A copy is on its way if this phone
   last sent that version to that neighbor at most twice `--delay` seconds ago, lost or not. With no
   delay, none is.
2. If any that remain are urgent, it sets aside the ordinary ones, whatever their worth.
3. It picks the notice of the remaining copy that's worth most. In a tie, that's the notice that it
   has held longest, in any version.
4. Among that notice's remaining receivers, all whose likely stay is at least nine tenths of the
   longest count as tied. Each phone breaks that tie in a fixed order of its own.

That spreads holders over a crowd, but they don't confer, so **holders can still pick the same
receiver.**

A copy's worth is the receiver's likely stay in the area, divided by one more than the number of
nearby holders. The stay assumes that they have kept their speed and heading since their beacon was
sent. It counts from now, for at most ten minutes, or until the notice expires.

Versions, including withdrawals, travel and take room as notices do. A newer one takes the place of
the older one that a phone holds, and nothing else is dropped. Once its owner has been told a
version, a phone refuses older ones. Until then it goes on handing on what it has.

## What's proved and what's tested
**Proved of every phone,** by its own position and clock, whatever it hears.

Area and lifetime:
- It sends or accepts a copy only while it's inside the area and the lifetime hasn't ended. It sends
  only to a phone whose beacon put it inside too.
- It never holds an expired notice.
- It sends exactly what it holds, and keeps exactly what it was given. So it never extends a
  notice's lifetime, or changes its urgency.

Versions:
- It never goes back. Once its owner has been told a version, it holds and sends no older one, and
  refuses older copies without showing them.
- A newer version that's posted or accepted takes the place of the one that it holds, and its other
  notices stay as they were.
- It tells its owner of each version that it accepts just once, even if it doesn't keep the copy.

Room. A phone has room if it has a free place, or holds a notice whose area it has left.
- It never holds more than its capacity, or two copies or versions of a notice.
- Apart from swapping versions, it drops a live notice only when it's full. Notices whose areas it
  has left go first. After that, ordinary ones go before urgent ones, then the one that's worth
  least, and then the first to expire.
- When it accepts a copy of a notice that it doesn't hold, it keeps it if it has room. Otherwise it
  keeps it just when it's more urgent than one that it holds, or as urgent and worth more.
- A copy never pushes out another notice that at least matches it in all of these: urgency,
  scarcity, time left, and the phone's likely stay in the area.
- If it holds an ordinary notice, it never turns down an urgent copy for lack of room. **That only
  covers copies that arrive:** a phone with no room doesn't ask for one that it gave up, even if
  it's urgent.
- While it's in an urgent notice's area, a copy only pushes that notice out if all that the phone
  then holds is urgent. Its owner's own post can push it out, even an ordinary one.

Asking and sending:
- Its beacon gives its true time, motion, notices and versions.
- It always asks for a version that's news, and never for an older one. It asks for a version that
  it gave up exactly when it has room.
- If there's a copy that it may send to a neighbor who wants it, it sends one. A neighbor is a phone
  whose beacon arrived in this second, unless that beacon is no newer than one that it remembers
  from them.
- It never repeats a copy that's on its way while it could send one that isn't. It notes each copy
  that it sends, and forgets none that's still on its way.
- It never sends an ordinary copy while it could send an urgent one that isn't on its way.
- Of the copies that it doesn't set aside, it sends the notice of one that's worth most. The
  receiver's likely stay is at least nine tenths of the longest among that notice's remaining ones.
- A copy's worth and the likely stay are as described above. A copy is worth nothing to someone
  whose heading has taken them off the map.
- The nearby holders are the phones heard in the last 30 seconds whose latest beacon had them in the
  area, holding that version or a later one.

These proofs stop at the phone, which trusts all that a copy or a beacon says. They don't show that
it's given its true position and the radio's delay, that what it sends arrives unchanged, or that
people walk on as predicted.

**Proved of each update or withdrawal** that's accepted from the file:
- It has the area, the expiry and the urgency of the version that it follows, and the next number.
- It comes after that version and before the expiry, and never follows a withdrawal.

Finding that version in the file, checking the poster, and accepting every correct update or
withdrawal are only tested.

**Proved of the results behind the report,** in each second that a version's area is checked:
- The version is counted as missing exactly when no phone in the area ends the second with that very
  one.
- If a phone in the area has it, or dropped it in that second, it isn't said to have been lost any
  earlier. A phone notes just the notices that it drops for room.
- An older version is noted as held exactly when a phone in the area ends the second with one.
- Everyone there but the version's poster is listed as a visitor, from the first second that they're
  found there. The check adds nobody else, takes nobody off, and marks nobody as told.
- When the last copy is lost, the walker who's named had it at the check before. The cause given is
  that their walk is over, or else that they're outside the area, or else that they dropped it. If
  it was already missing, the loss only moves to someone who dropped it in the area in this second.

It's also proved that a visitor's result (in time, too late, never told or misled) follows from
three times: when they were told this version, when they were first told an older one, and when they
reached the home point. Finding those times, who told them and how long a notice was missing is only
tested. So are choosing whom to name of several last holders, and checking each version in just the
seconds of its section.

**Proved of each leg of a route** that's accepted, from one named place to the next: the walker
reaches its places in order, never sooner than their speed allows and less than a second later,
counting the distance already covered. Measuring streets, finding the way, carrying the distance
between legs, starting afresh after a wait, and where the walker is in each second are only tested.

**Also only tested:** the radio, the loop that drives the phones, reading the files, the report's
text, how ties between notices are broken, and that ties between receivers are spread out. On random
towns, with updates, withdrawals and urgent notices, tests check:
- With lost and late messages, the spec's three rules against where the walkers really were, and
  each outcome against a record of the whole run. That includes that whoever is named under "by" had
  the notice and was in radio range, and who lost the last copy and how.
- Each death and gap, against who held the version in its area after every move, post and message,
  and that of several who drop it as it comes back, the one who set out first is named.
- Each copy that a phone chooses, against the four steps above and a log of all that it has sent.
- What every phone holds, and who is told by whom, second by second, against a plain loop over the
  same phones. That's done with no radio, and again over the real one with losses and delays.
- With delays of up to 40 seconds, that no phone goes back, or loses a notice by a swap, and that no
  ordinary copy crowds an urgent notice out of a phone in its area.
- That making every notice urgent gives the same outcomes as making none.
- With delays and no loss, that beacons arrive in time.
- That the printed report reads back as the outcomes.

Other random tests check:
- That each statement is read, with its line number, whatever mix of line endings a file has.
- That the radio delivers each copy once, unchanged and from its sender.
- That a straight street takes as long whichever places are drawn or named, and that a walker is on
  their route, never ahead of their speed and at most a second behind it.
- Each position and arrival on a walk with turns and waits, against a plain second-by-second one.
- That just those who walk onto or over the home point reach it.

**Checked as it runs:** a version is posted inside its area while it's live, by someone to whom it's
news, and only a visitor is told the current version. A bug there, or an overflow or a bad index,
stops the program, which isn't proved impossible.

A city with 3,000 walkers and 100 notices takes about 6 seconds. Time grows with the square of how
many phones are in range of each other: two minutes of 1,000 people on one spot takes about 20.
Every second in which anyone is out is simulated, so a year of waiting takes about 4.
