A visitor throws Marble near Jupiter.
  day   56: Marble is captured by Jupiter
A visitor throws Snowball near Saturn.
  day  737: Snowball is torn into a ring around Saturn
A visitor throws Brick near Jupiter.
  day 1532: Brick crashes into Jupiter
A visitor throws Bully near Earth.
  day 2216: the Moon escapes from Earth
  day 2561: Bully is captured by the Sun
  day 2611: the Moon is captured by the Sun
A visitor throws Bullet near the Sun.
  day 3198: Bullet says goodbye to the Sun
A visitor throws Gnat near Earth.
  day 3655: Gnat is captured by Earth
Gnat slows the show, so it's taken out, with its mass of 70.
The family tree:
  the Sun
    Jupiter
      Marble
    Saturn, with Snowball as a ring from 87585 to 124313 km
    Bully
    Earth
    the Moon
  Bullet
The total mass is 1990951398400.
