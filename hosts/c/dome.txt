A visitor throws Marble near Jupiter.
  The forecast up to day 730:
    day   56: Marble is captured by Jupiter
    By then, Marble goes around Jupiter every 55.6 days, at 3.43 to 4.97 million km.
  day   56: Marble is captured by Jupiter
A visitor throws Snowball near Saturn.
  The forecast up to day 1461:
    day  737: Snowball is torn into a ring around Saturn
    By then, Snowball was a world until day 737, and is in the ring that Snowball made around Saturn.
  day  737: Snowball is torn into a ring around Saturn
A visitor throws Brick near Jupiter.
  The forecast up to day 2192:
    day 1532: Brick crashes into Jupiter
    By then, Brick was a world until day 1532, and is part of Jupiter.
  day 1532: Brick crashes into Jupiter
A visitor throws Bully near Earth.
  The forecast up to day 2923:
    day 2561: Bully is captured by the Sun
    By then, Bully goes around the Sun every 368.4 days, at 145 to 156 million km.
  day 2216: the Moon escapes from Earth
  day 2561: Bully is captured by the Sun
  day 2611: the Moon is captured by the Sun
A visitor throws Bullet near the Sun.
  The forecast up to day 3654:
    day 3198: Bullet says goodbye to the Sun
    By then, Bullet has left the system, and orbits nothing.
  day 3198: Bullet says goodbye to the Sun
A visitor throws Gnat near Earth.
  The forecast only reaches day 3678:
    day 3655: Gnat is captured by Earth
    By then, Gnat goes around Earth every 0.1 days, at 0.008 to 0.008 million km.
  day 3655: Gnat is captured by Earth
Gnat slows the show, so it's taken out, with its mass of 70.
A visitor takes a second go, and puts Bullet down where Mars would be.
  The forecast up to day 5117:
    day 5071: Bullet is captured by the Sun
    By then, Bullet goes around the Sun every 684.4 days, at 227 to 227 million km.
  day 5071: Bullet is captured by the Sun
The family tree:
  the Sun
    Jupiter
      Marble
    Saturn, with Snowball as a ring from 87585 to 124313 km
    Bully
    Earth
    the Moon
    Bullet
The total mass is 1990951398400.
What became of each visitor's world:
  Marble, thrown in with mass 50000, goes around Jupiter every 55.6 days, at 3.43 to 4.97 million km.
  Snowball, thrown in with mass 40, was a world until day 737, and is in the ring that Snowball made around Saturn.
  Brick, thrown in with mass 900, was a world until day 1532, and is part of Jupiter.
  Bully, thrown in with mass 9000000, goes around the Sun every 368.5 days, at 145 to 156 million km.
  Bullet, thrown in with mass 2000, goes around the Sun every 684.4 days, at 227 to 227 million km.
  Gnat, thrown in with mass 70, was a world until day 3655, and has been taken out.
