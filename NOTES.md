# Notes

## Open questions about the spec
- **What is "in time"?** Taken to mean no later than the walker's first arrival at the notice's home
  point, where the news would have saved them the trip. Someone who never arrives there while the
  notice lives is in time if they're told at all.
- **When has a notice "died out"?** Taken to be when its area lost its last copy for good. A copy
  that's carried out and back in revives the notice, so that only counts as a gap.
- **Who has to be inside the area for a copy?** Both phones: the giver when it sends, and the
  receiver when the message arrives.
- **Do phones agree on the time?** They're taken to, since the satellites that give them their
  position also give them the time. A phone with a slow clock, or one that lies, isn't simulated.

## Rules that must always hold
1. A notice is never copied outside its area.
2. A notice is never copied, or kept, after its lifetime ends.
3. Handing a notice on never extends its lifetime, or changes it in any other way.
4. A full phone drops notices whose areas it has left before any whose areas it's still in. It never
   holds more than it has room for, and drops no live notice while it has room.
5. A phone that can hand something on does, and picks by how scarce the notice is nearby and how
   long the receiver is likely to stay.
6. The report is true: nobody is listed as told who wasn't, nobody who was in the area is left out,
   and a notice isn't said to have died while a phone in its area still had it.
