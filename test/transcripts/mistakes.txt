> build 0.3 0
WARNING: Left to run, that order freezes home in 2270.
The worst shade comes from the ring at 0.3 AU, 0°.
Type `yes` to give the order anyway, or `no` to drop it.

> fly
That isn't a command. Type `help` to see them.

> split 50 50 50
Give three shares that add up to 100, as in `split 30 30 40`.

> build 0.3
Give an orbit, a tilt and maybe how full, as in `build 0.3 90 50`.

> stop
Name a ring, as in `stop 0.3 90`, or type `stop all`.

> scrap mars
Name a ring, as in `scrap 0.3 90`, or factories, as in `scrap mars 50`.

> send mars
Give two planets and maybe a share, as in `send mercury venus 50`.

> next 0
Give a whole number of decades from 1 up, as in `next 3`.

> build 1.0 90
The orbits are 0.2, 0.3, 0.5, 0.8 and 1.2 AU.

> build 0.3 45
The tilts are 0, 30, 60, 90, 120 and 150 degrees.

> send mercury pluto
The planets to mine are Mercury, Venus, Mars, Jupiter and Saturn.

> build 0.3 90 0
Give a whole percentage from 1 to 100.

> send mercury earth
Earth is home. Nobody is going to take it apart.

> y
Building 0.3 AU, 0° to 100% full, which takes 558 Et. It's number 1 in line.
DANGER: On your present orders, home freezes in 2270.

> Split 26% 32% 42%
WARNING: Left to run, that order freezes home in 2250 instead of 2270.
The worst shade comes from the ring at 0.3 AU, 0°.
Type `yes` to give the order anyway, or `no` to drop it.

> n
Dropped. Nothing has changed.

> STOP .3 AU, 0°
No more launches to 0.3 AU, 0°. What's in transit will still arrive.

> history
# 2100
build 0.3 0 100
yes
stop 0.3 0

> exit
Goodbye.

