# One flow of each kind on one link, whose queue holds four round trips of data.
run duration=60s warmup=10s
link core rate=100Mbps delay=10ms queue=1MB
flow reno  controller=loss      path=core
flow vegas controller=delay     path=core
flow bbr   controller=bandwidth path=core
