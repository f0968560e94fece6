entrance: The entrance has moved to the garden.
Posted as urgent by guard at 10:00:00, for 160 m around museum, until 10:45:00.
Died out early at 10:22:49, when farah carried the last copy out of the area.
10 visitors: 7 in time, 0 too late, 3 never told.

walker    entered   told      by        at home point  result
ana       10:01:07  10:02:07  guard     10:03:24       in time
chen      10:05:12  10:13:26  dara      10:13:41       in time
bruno     10:05:31  10:07:58  ana       10:08:12       in time
ferryman  10:05:37  10:08:29  ana       10:08:45       in time
dara      10:09:10  10:09:54  ferryman  10:11:13       in time
emil      10:09:32  -         -         -              never told
goran     10:15:13  10:16:31  dara      10:18:07       in time
farah     10:15:25  10:20:05  goran     10:20:23       in time
hana      10:22:31  -         -         10:25:12       never told
ivo       10:31:16  -         -         10:33:29       never told

sale: Half price at the market.
Posted by bruno at 10:06:00, for 400 m around square, until 11:06:00.
Died out early at 10:08:29, when ferryman had a full phone, which dropped the last copy in the area.
9 visitors: 2 in time, 0 too late, 7 never told.

walker    entered   told      by     at home point  result
ana       10:06:00  10:07:58  bruno  -              in time
ferryman  10:06:00  10:06:00  bruno  10:07:05       in time
chen      10:06:00  -         -      -              never told
dara      10:08:00  -         -      10:16:46       never told
emil      10:09:00  -         -      10:10:07       never told
farah     10:11:00  -         -      -              never told
goran     10:14:00  -         -      10:16:34       never told
hana      10:19:00  -         -      10:23:46       never told
ivo       10:30:00  -         -      -              never told
