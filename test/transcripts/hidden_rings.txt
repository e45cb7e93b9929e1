> next
WARNING: After this decade, home freezes in 2300 even if you launch no more.
The worst shade comes from the ring at 0.3 AU, 60°.
To save home, `stop all` and `scrap` what shades it. Type `yes` to go on anyway.

> home
Home is 5.1 °C and harsh, in 79.4% of its daylight.
Northern harvests fail, and ports ice over.
In this light it settles at -1.1 °C, going half way there each decade.
It freezes below 0 °C, and needs about 81% of its daylight to stay above that.

Shaded by    Daylight taken
0.3 AU, 60°           18.1%
0.8 AU, 30°           2.35%

DANGER: On your present orders, home freezes in 2300.

> stop all
No more launches. What's in transit will still arrive.
DANGER: On your present orders, home freezes in 2300.

> scrap 0.3 60
The ring at 0.3 AU, 60° is down, and on its way to Jupiter as salvage.
DANGER: On your present orders, home freezes in 2300.

> scrap 0.8 30
The ring at 0.8 AU, 30° is down, and on its way to Jupiter as salvage.
DANGER: On your present orders, home freezes in 2310.

> home
Home is 5.1 °C and harsh, in 81.8% of its daylight.
Northern harvests fail, and ports ice over.
In this light it settles at 0.9 °C, going half way there each decade.
It freezes below 0 °C, and needs about 81% of its daylight to stay above that.

Shaded by    Daylight taken
0.3 AU, 90°           18.1%

DANGER: On your present orders, home freezes in 2310.

> scrap 0.3 90
The ring at 0.3 AU, 90° is down, and on its way to Jupiter as salvage.

> home
Home is 5.1 °C and harsh, in 81.8% of its daylight.
Northern harvests fail, and ports ice over.
In this light it settles at 0.9 °C, going half way there each decade.
It freezes below 0 °C, and needs about 81% of its daylight to stay above that.

Shaded by     Daylight taken
0.3 AU, 120°           18.1%

On your present orders, the game ends with home unfrozen.

> scrap 0.3 120
The ring at 0.3 AU, 120° is down, and on its way to Jupiter as salvage.

> home
Home is 5.1 °C and harsh, in 100% of its daylight.
Northern harvests fail, and ports ice over.
In this light it settles at 15.0 °C, going half way there each decade.
It freezes below 0 °C, and needs about 81% of its daylight to stay above that.

On your present orders, the game ends with home unfrozen.

> ahead 1
Year  Caught  Spent     Home
2290   18.2%  32.5%  10.0 °C

Left to run, time is up in 2600 with 3.39% caught.

