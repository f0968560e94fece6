notice entrance by guard at 10:00 home museum radius 160 lifetime 45m urgent says The entrance has moved to the garden.
notice sale by bruno at 10:06 home square radius 400 lifetime 1h says Half price at the market.
