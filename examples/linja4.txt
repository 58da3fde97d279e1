Linja 4  Tori - Satama  Arkisin

Päivät            x
Tori     6.00  7.30
Koulu    6.10  7.40
Satama   6.20  7.50

Sunnuntaisin  1.10.-30.4.

Tori    10.00  joka tunti
Koulu   10.10  klo 12 asti
Satama  10.20

x = koulupäivinä
