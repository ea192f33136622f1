set days 2
set reading-every 720   # minutes, so twice a day

station lodge
sensor fir 1000         # a battery that's good for 1000 transmissions
sensor oak 1000
sensor yew 1000 60      # the same, with only 60 left in it

link lodge fir 100%     # the chance that a transmission gets through
link lodge oak 90%
link fir oak 95%
link fir yew 100%

season windfall 2       # the links below change on day 2
link lodge oak 0%
