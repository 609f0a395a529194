# Two flows that differ only in their bursts, on a link whose queue holds 20 packets.
run duration=60s warmup=10s
link core rate=24Mbps delay=30ms queue=30kB
flow smooth controller=loss path=core
flow bursty controller=loss path=core burst=8
