# The guard and the ferryman each post a notice, and soon go home.
walk guard    at 10:00 speed 1.2 route museum wait 1m station
walk ferryman at 10:04 speed 1.2 route bridge wait 1m square park

walk ana   at 10:00 speed 1.3 route station museum wait 6m garden bridge harbor
walk bruno at 10:02 speed 1.4 route harbor bridge square museum wait 3m park
walk chen  at 10:04 speed 1.2 route station cafe wait 6m museum garden
walk dara  at 10:08 speed 1.3 route park museum wait 4m square station
walk emil  at 10:09 speed 3.0 route station harbor
walk farah at 10:11 speed 1.1 route harbor garden wait 2m museum park
walk goran at 10:14 speed 1.3 route station square museum wait 2m cafe station
walk hana  at 10:19 speed 1.4 route harbor bridge square museum park
walk ivo   at 10:30 speed 1.2 route park museum garden
