> light
How full each ring is, going outward from the sun:

Tilt      0°   30°   60°   90°  120°  150°  Caught
0.2 AU     .     .     .     .     .     .      0%
0.3 AU     .     .     .     .     .     .      0%
   o  Mercury: 100% daylight
0.5 AU     .     .     .     .     .     .      0%
   o  Venus: 100% daylight
0.8 AU     .     .     .     .     .     .      0%
   o  HOME: 100% daylight
1.2 AU     .     .     .     .     .     .      0%
   o  Mars, Jupiter, Saturn: 100% daylight

Captured                                0 GW    0%
Escaping          382,800,000,000,000,000 GW  100%
The sun's output  382,800,000,000,000,000 GW  100%

> transit
Nothing is in transit.

> energy
No decade has passed yet.

> mass
Mined from Mercury   1,000,000 Mt  1 Tt
Total mined          1,000,000 Mt  1 Tt

Ore                          0 Mt     0
Factories            1,000,000 Mt  1 Tt
Collectors                   0 Mt     0
In transit                   0 Mt     0
Worn to dust                 0 Mt     0
Total accounted for  1,000,000 Mt  1 Tt

> help
Orders
  split MINE COPY LAUNCH    divide the energy, in percent     split 30 30 40
  build ORBIT TILT [FULL%]  fill a ring, and keep it filled   build 0.3 90
  stop ORBIT TILT           stop launching into a ring        stop all
  scrap ORBIT TILT          take a ring down for salvage      scrap 0.3 90
  scrap PLANET SHARE%       melt factories down for ore       scrap mars 50
  send FROM TO [SHARE%]     move factories to another planet  send mars venus
  next [DECADES]            let time pass                     next 3
  until YEAR                play on to the start of a year    until 2570
  undo                      take back your last step
  back YEAR                 return to the start of a year     back 2200
  quit

Reports
  status   how things stand
  light    where the sunlight goes
  home     how the home climate is holding up
  transit  what's on its way, and when it arrives
  energy   what the last decade's energy was spent on
  mass     where every mined ton is now
  ahead    where your orders lead, for ten decades or as in `ahead 3`
  history  your steps so far, as lines that replay them in a new game
  atlas    the orbits, tilts and planets, and what each costs

Mining turns rock into ore. Copying turns ore into factories, which let you use
more power. Launching turns ore into collectors, which make more power.
Rings are filled in the order that you asked for them.
A line that begins with # is ignored.
Units go up in thousands: M, G, T, P, E, Z, Y. The sun gives 382 YW.

> atlas
Orbit   GW per Mt  Wear per decade  A full ring
0.2 AU        339              60%       248 Et
0.3 AU        150              20%       558 Et
0.5 AU         54               5%      1.55 Zt
0.8 AU         21               2%      3.96 Zt
1.2 AU          9               1%      8.92 Zt

Tilt                                     0°  30°  60°  90°  120°  150°
Daylight it takes from planets behind  100%  27%  18%  18%   18%   27%
A ring covers 22% of the sky, and the six tilts together cover all of it. They
all cross the same 4%, and neighbors share another 2%, so their shade overlaps.
Home is at 1 AU, so no ring at 1.2 AU can shade it.

Planet     AU     Rock  Mining  Launch to  0.2  0.3  0.5  0.8  1.2
Mercury  0.39   330 Et       3               9    5    4    7    9
Venus    0.72  4.87 Zt       6              17   13    9    7    9
Mars     1.52   642 Et       3              17   13    9    6    4
Jupiter  5.20    60 Zt      12              41   37   33   30   28
Saturn   9.50    50 Zt       9              33   29   25   22   20
Costs are the GW that handle 1 Mt in a decade. Copying costs 120, and 1 Mt of
factories can use 1000 GW in full daylight. A trip takes a decade, and one more
for every 2 AU. Launches leave at the end of the decade that makes them.

> quit
Goodbye.

> next
