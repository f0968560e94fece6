notice entrance by guard at 10:00 home museum radius 160 lifetime 45m says The entrance has moved to the garden.
update entrance by farah at 10:16 says The main entrance is open again.
