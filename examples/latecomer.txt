# A delay-driven flow has a link to itself, until a loss-driven one visits. Try it with --every 5s.
run duration=45s
link core rate=20Mbps delay=20ms queue=200kB
flow resident controller=delay path=core
flow visitor  controller=loss  path=core start=15s stop=30s
