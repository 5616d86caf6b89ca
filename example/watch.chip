# A smart watch.
[states]
run        0
idle       1
retention  2
off        3

[domains]
soc
  cpu
    core0
    core1
  radio
    phy
  sensors
    accel
