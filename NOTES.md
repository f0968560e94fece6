# Notes

## Open questions about the spec
None.

## Rules that must always hold
1. A notice is never copied outside its area, and is never copied or kept after its lifetime ends.
2. Handing a notice on never extends its lifetime, or changes it in any other way. Every version,
   including a withdrawal, has the original's area, expiry and urgency, and every rule about notices
   holds for each version.
3. A full phone drops notices whose areas it has left before any whose areas it's still in, whatever
   their urgency. It never holds more than its capacity, and it only drops a live notice when it's
   full and needs the place. If it holds an ordinary notice, it never turns down an urgent copy for
   lack of room.
4. A phone never goes back: once it has posted or been told a version, it never holds, sends or
   shows an older one, however late messages arrive. It holds at most one version of a notice.
   Swapping versions isn't a drop, and never costs it another notice.
5. A phone that can hand something on does, and chooses in the order that README.md gives. So it
   never repeats a copy that's on its way while it could send one that isn't, and never sends an
   ordinary copy while it could send an urgent one that isn't on its way.
6. The report is true: nobody is listed as told who wasn't, nobody who was in the area at a
   whole second is left out, and a notice is never said to have died before a second in which a
   phone held it inside its area. For each version, that covers the seconds of its own section.
7. In every second a walker is on their route, never ahead of where their speed would have them,
   and at most a second behind it, counting from the start of the walk or the end of the last wait.
   Adding places along a straight street, or naming on a route the places that it already passes,
   never changes how long a walk takes. Both hold to within the rounding of lengths to centimeters.

## Other rules
These are the ones that neither SPEC.md nor README.md gives.

### The files
- Names are single words, and no place can be called `wait`.
- Lengths are exact to the centimeter, up to 10,000 km. Times are whole seconds, up to about 31
  years, and the hours go on past 24.
- Streets only meet at places that they share, and can be walked either way. The street between two
  places is measured in whole centimeters, rounded down.
- The edge of an area is inside it. A notice is live from the second when it's posted, and no longer
  in the second when it expires.
- What's posted in the same second is posted in the order of the file's lines, whatever the order of
  the report's sections.

### Phones and the radio
- Phones agree on the time. One with a slow clock, or one that lies, isn't simulated.
- A later copy can push out what a phone's owner has posted.
- A holder who is leaving counts in full until they're out of the area. A full phone makes no
  exception for a notice's last copy.
- A neighbor whose late beacon was sent in the area, but who should have left by now, has a likely
  stay of 0, as has one whose heading has taken them off the map. They can still be sent a copy, in
  the usual order, since they may have stopped.
- Range is judged when a message is sent. A delayed one still arrives after the phones have parted,
  or after its sender has left the area or been told a newer version.

### Visitors
- A visitor is anyone but that version's poster who is in the area in its section's seconds. Someone
  who clips an area between two seconds isn't one, even if they pass its home point.
- Someone who's told stays told, even if their phone drops the notice.
- Only a walker's first arrival at the home point in a section's seconds counts, and being told in
  that very second is in time. Someone who doesn't arrive in those seconds is in time if they're
  told in them at all, and is never misled.
- Someone who's already standing at the home point when a version is posted hasn't arrived there.
  Someone whose walk begins there has.
- A home that a street runs over without listing it is reached when the walker, moving evenly
  between the street's own places, gets there, rounded up to a whole second. That can be a second
  later than if the street listed it: 60 m along a 100 m street, at speed 1.2, is reached after 51
  seconds and not 50.
- Versions go by their numbers, and not their words. Someone can be misled by an older version that
  says the same as this one.

### The rest of the report
- A notice has "died out" when its area lost its last copy for good. If it comes back, that only
  counts as a gap.
- A missing version has come back if a phone holds it inside its area at any point in a second of
  its section. If it's dropped in that second, it's lost again then, handed on or not. The line
  about older versions only goes by the end of each second.
- Of the last holders who lose a notice in the same second, the one who set out first is named, with
  their cause. One who leaves the area and drops the notice in the same second has carried it out.
- A notice's text is printed with single spaces, and with U+FFFD for each control character or
  direction mark.
