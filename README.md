# lots
A queue of divisible lots that's addressed by quantity, as a package for Stet programs.
