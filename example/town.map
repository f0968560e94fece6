#                  park
#                   |
#      cafe ----- museum ----- garden
#       |           |            |
#   station ----- square ----- bridge ----- harbor

place station -200 -120
place square     0 -120
place bridge   150 -120
place harbor   400 -120
place cafe    -120    0
place museum     0    0
place garden   110    0
place park       0  250

street station square bridge harbor
street station cafe museum garden bridge
street square museum park
