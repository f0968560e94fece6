entrance: The entrance has moved to the garden.
Posted by guard at 10:00:00, for 160 m around museum, until 10:45:00.
Replaced at 10:16:00.
8 visitors: 5 in time, 0 too late, 3 never told.

walker    entered   told      by        at home point  result
ana       10:01:07  10:02:07  guard     10:03:24       in time
chen      10:05:12  10:13:25  dara      10:13:41       in time
bruno     10:05:31  10:07:58  ana       10:08:12       in time
ferryman  10:05:37  10:08:29  ana       10:08:45       in time
dara      10:09:10  10:09:54  ferryman  10:11:13       in time
emil      10:09:32  -         -         -              never told
goran     10:15:13  -         -         -              never told
farah     10:15:25  -         -         -              never told

entrance, version 2: The main entrance is open again.
Posted by farah at 10:16:00, for 160 m around museum, until 10:45:00.
Died out early at 10:22:49, when farah carried the last copy out of the area.
An older version was last held in the area at 10:20:05.
4 visitors: 0 in time, 0 too late, 3 never told, 1 misled.

walker  entered   told      by     at home point  result
dara    10:16:00  -         -      -              never told
goran   10:16:00  10:20:06  farah  10:18:07       misled
hana    10:22:31  -         -      10:25:12       never told
ivo     10:31:16  -         -      10:33:29       never told
