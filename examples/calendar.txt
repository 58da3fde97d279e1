voimassa = 1.6.1990-31.5.1991
arkisin = ma-la
koulupäivinä = ma-pe 15.8.1990-21.12.1990, 7.1.1991-31.5.1991
6.12.1990 = su
25.12.1990 = -
