> scrap mercury 100
Those are your last factories, and nothing else can make more.

> scrap mars 50
There aren't enough factories there.

> send mercury mercury
Those factories are there already.

> send venus mars
There aren't enough factories there.

> scrap mercury 25
25% of the factories on Mercury are now ore.

> split 10 20 70
Energy now goes 10% to mining, 20% to copying and 70% to launching.

> build 0.3 90
Building 0.3 AU, 90° to 100% full, which takes 558 Et. It's number 1 in line.

> next 8
2100s: mined 25 Tt, copied 1.25 Tt, launched 24 Tt.
2110s: mined 33.3 Tt, copied 1.66 Tt, launched 31.6 Tt.
  * First light: your collectors have begun to send power.
2120s: mined 122 Tt, copied 6.11 Tt, launched 116 Tt.
2130s: mined 289 Tt, copied 14.4 Tt, launched 274 Tt.
2140s: mined 807 Tt, copied 40.3 Tt, launched 769 Tt.
2150s: mined 2.04 Pt, copied 102 Tt, launched 1.94 Pt.
2160s: mined 5.51 Pt, copied 275 Tt, launched 5.25 Pt.
  * A millionth of the sun is yours: 2,000 times what falls on Earth.
2170s: mined 14.2 Pt, copied 711 Tt, launched 13.5 Pt.

=== 2180, with 42 decades left ===
Sun     [....................] 0.000296% caught, of a goal of 90%
Energy  1.13 ZW: 10% to mining, 20% to copying and 70% to launching
Home    14.9 °C and mild, in 99.9% of its daylight

Planet   Rock left     Ore  Factories  Arriving  Daylight
Mercury      99.9%  109 Tt    1.15 Pt         0     99.9%

Ring         Plan      Full  Catches  Arriving
0.3 AU, 90°  100%  0.00134%  1.13 ZW   13.5 Pt

Hint: 54.1% of your energy went unused for want of ore. Mine more.

> energy
In the 2170s you had 426 EW. Factories could take 100%, and spent 45.8%.
Collectors that wore out: 564 Tt. Half of their mass is salvaged.

Job                    Share  Spent     Made
Mercury, given 426 EW
  mining                 10%    10%  14.2 Pt
  copying                20%    20%   711 Tt
  launching              70%    16%  13.5 Pt

> send mercury saturn 50
50% of the factories on Mercury have left for Saturn, to land in 2230.

> scrap mercury 100
100% of the factories on Mercury are now ore.

> scrap 0.3 90
The ring at 0.3 AU, 90° is down, and on its way to Saturn as salvage.

> next
2180s: mined 0, copied 0, launched 0.

=== 2190, with 41 decades left ===
Sun     [....................] 0.000534% caught, of a goal of 90%
Energy  2.04 ZW: 10% to mining, 20% to copying and 70% to launching
Home    15.0 °C and mild, in 99.9% of its daylight

Planet   Rock left     Ore  Factories  Arriving  Daylight
Mercury      99.9%  968 Tt          0         0     99.9%
Saturn        100%       0          0    577 Tt     99.9%

Ring            Plan      Full  Catches  Arriving
0.3 AU, 90°  stopped  0.00242%  2.04 ZW         0

Hint: You aren't building any ring. Try `build ORBIT TILT`, and see `atlas`.

> transit
Cargo                                  Mass  Arrives
Factories from Mercury to Saturn     577 Tt     2230
Salvage from 0.3 AU, 90° to Saturn  7.51 Pt     2230

> energy
In the 2180s you had 1 EW. Factories could take 0%, and spent 0%.
Collectors that wore out: 0. Half of their mass is salvaged.

> mass
Mined from Mercury   23,071,678,064 Mt    23 Pt
Total mined          23,071,678,064 Mt    23 Pt

Ore                     968,320,140 Mt   968 Tt
Factories                         0 Mt        0
Collectors           13,557,035,503 Mt  13.5 Pt
In transit            8,091,955,504 Mt  8.09 Pt
Worn to dust            454,366,917 Mt   454 Tt
Total accounted for  23,071,678,064 Mt    23 Pt

> history
# 2100
scrap mercury 25
split 10 20 70
build 0.3 90 100
next 8
# 2180
send mercury saturn 50
scrap mercury 100
scrap 0.3 90
next 1
# 2190

