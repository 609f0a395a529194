# Two controllers of a designer's own, against the built-in one that reacts to loss.
run duration=60s warmup=10s
controller gentle base=loss cut=30% growth=0.53
controller polite base=bandwidth cut=30% growth=2
link core rate=100Mbps delay=10ms queue=150kB
flow a controller=loss   path=core
flow b controller=gentle path=core
flow c controller=polite path=core
