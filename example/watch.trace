# The watch wakes twice. The first time, it leaves the phy running.
0      soc      run
0      cpu      run
0      core0    run
0      core1    off
0      radio    off
0      phy      off
0      sensors  run
0      accel    run
4000   radio    run
4500   phy      run
6000   core1    run
11000  core1    idle
14000  core0    idle
15000  accel    retention
15000  sensors  retention
16000  core0    retention
16000  core1    off
16500  cpu      retention
18000  radio    off
20000  soc      idle
30000  soc      retention
52000  soc      run
53000  cpu      run
53500  core0    run
55000  radio    run
61000  phy      off
62000  radio    off
66000  core0    idle
70000  core0    off
70000  cpu      off
72000  soc      retention
85000  accel    run
85020  accel    retention
100000 end
