# Notes

## Open questions about the spec
None.

## Rules that must always hold
1. A notice is never copied outside its area.
2. A notice is never copied, or kept, after its lifetime ends.
3. Handing a notice on never extends its lifetime, or changes it in any other way.
4. A full phone drops notices whose areas it has left before any whose areas it's still in, whatever
   their urgency. It never holds more than it has room for, and drops no live notice while it has
   room.
5. A phone that can hand something on does, and picks by urgency, how scarce the notice is nearby
   and how long the receiver is likely to stay, in the order that README.md gives.
6. The report is true: nobody is listed as told who wasn't, nobody who was in the area at a
   whole second is left out, and a notice is never said to have died before a second in which a
   phone held it inside its area. For each version, that covers the seconds of its own section.
7. Adding places along a straight street, or naming on a route the places that it already passes,
   never changes how long a walk takes, apart from the rounding of lengths to centimeters.
8. In every second a walker is on their route, never ahead of where their speed would have them,
   and at most a second behind it, to within that same rounding. That's reckoned from the start of
   the walk, or the end of the last wait.
9. A phone never goes back: once told a version, it never holds, sends or shows an older one,
   however late messages arrive. Posting counts as being told.
10. A phone holds at most one version of a notice, and swapping versions never costs it another
    notice. A swap isn't a drop, so rule 4 doesn't stand in its way.
11. Every rule about notices holds for each version, including a withdrawal, and no update or
    withdrawal changes the area or the expiry.
12. A phone that holds an ordinary notice never turns down an urgent copy for lack of room.
13. Every copy and every version of a notice is exactly as urgent as the original.
14. Urgency makes no difference to the report on files that have no urgent notice.
15. A phone never sends an ordinary copy while it could send an urgent one that isn't on its way.
16. A phone never repeats a copy that's on its way while it could send one that isn't.

## Other rules
- "In time" means no later than the walker's first arrival at the notice's home point. Someone who
  doesn't arrive there in a section's seconds is in time if they're told in them at all, and is
  never misled.
- A notice has "died out" when its area lost its last copy for good. A copy that's carried out and
  back in revives the notice, so that only counts as a gap.
- A missing version has come back if a phone holds it inside its area at any point in a second of
  its section. If it's dropped in that second, it's lost again then, handed on or not, and of
  several such phones the one who set out first is named. The line about older versions only goes by
  the end of each second.
- A late copy that a full phone turns down tells its owner, but was never held. So with `--delay`,
  someone can be told of a notice after it has died.
- Both phones have to be inside the area for a copy: the giver when it sends, and the receiver when
  the message arrives.
- Phones agree on the time. One with a slow clock, or one that lies, isn't simulated.
- The edge of an area is inside it. A notice is live from the second when it's posted, and no longer
  in the second when it expires.
- A phone keeps a notice after leaving its area, until it expires or the room is needed.
- A full phone always keeps what its owner posts, even an ordinary notice that costs it an urgent
  one, though a later copy can push that out.
- A full phone isn't sent a notice that it has given up, even an urgent one, until its beacon says
  that it has room. An ordinary notice whose area it's in doesn't count as room.
- Among notices whose areas it has left, as among those whose areas it's in, a phone drops ordinary
  ones before urgent ones, whatever their worth or expiry.
- Among equally urgent notices whose areas it has left, or that are worth the same, a phone drops
  the one that expires soonest. But a new copy only pushes out one whose area it's in by being more
  urgent, or as urgent and worth more.
- A nearby holder is a phone that was heard in the last 30 seconds, holding that version or a later
  one in its area.
- What's posted in the same second is posted in the order of the file's lines, whatever the order of
  the report's sections.
- A copy that's already on its way still arrives after its sender has been told a newer version.
- Versions go by their numbers, and not their words. Someone can be misled by an older version that
  says the same as this one.
- A holder who is leaving counts in full until they're out of the area, and a full phone turns down
  a copy that only equals its worst in urgency and worth, even if that's the last copy.
- Range is judged when a message is sent, so a delayed one can arrive after the phones have parted.
- A neighbor whose late beacon was sent in the area, but who should have left by now, has a likely
  stay of 0. They can still be sent a copy, in the usual order, since they may have stopped.
- A copy that's sent again is on its way afresh. That a copy is on its way to someone doesn't hold
  back a newer version, or another phone's copy.
- A visitor is anyone but that version's poster who is in the area in its section's seconds. Someone
  who's told stays told, even if their phone drops the notice.
- Phones are looked at once a second. Someone who clips an area between two seconds isn't a visitor,
  even if they pass its home point.
- Of the last holders who lose a notice in the same second, the one who set out first is named, with
  their cause.
- A last holder who leaves the area and drops the notice in the same second has carried it out.
- Only the exact home point counts as reached.
- Someone who's already standing at the home point when a version is posted hasn't arrived there,
  and so isn't late. Someone whose walk begins there has. So has someone whose street runs exactly
  over it, even without naming it. The time of an arrival is rounded up to a whole second.
- A home that a street runs over without listing it is reached when the walker, moving evenly
  between the street's own places, gets there. That can be a second later than if the street listed
  it: 60 m along a 100 m street, at speed 1.2, is reached after 51 seconds and not 50.
- Streets only meet at places that they share, and can be walked either way.
- Where two ways are equally short, either may be walked, but the same files always give the same
  one.
- Lengths are exact to the centimeter, up to 10,000 km. Times are whole seconds, up to about 31
  years, and the hours go on past 24.
- The street between two places is measured in whole centimeters, rounded down.
- Names are single words, and no place can be called `wait`.
- A notice's text is printed with single spaces, and with U+FFFD for each control character or
  direction mark.
