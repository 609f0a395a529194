# A long flow crosses three links, and meets a different rival on each.
run duration=60s warmup=10s
link west   rate=100Mbps delay=5ms queue=250kB
link middle rate=40Mbps  delay=5ms queue=100kB
link east   rate=100Mbps delay=5ms queue=250kB
flow long controller=loss      path=west,middle,east
flow ann  controller=loss      path=west
flow bo   controller=delay     path=middle
flow cy   controller=bandwidth path=east
