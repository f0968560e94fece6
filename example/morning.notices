notice entrance by guard at 10:00 home museum radius 160 lifetime 45m says The entrance has moved to the garden.
notice ferry by ferryman at 10:04 home bridge radius 220 lifetime 8m says The 10:15 ferry is canceled.
