Linja 12  Turku - Oripää - Säkylä                        Sivu 1

Vuoro                1     3               5      7      9
Päivät             M-P   M-P             M-P      x      P
Turku ........... 5.30  6.00  ja sitten 7.00  23.30   0.40
Lieto ........... 5.45    |   20 min    7.15    |     0.55
Aura        tulo  5.55  6.20  välein    7.25  23.50   1.05
            lähtö 6.00  6.20            7.25  23.55     -
Oripää .......... 6.30  6.50            7.55   0.25     -
Jatkuu sivulla       2                            2

x = perjantaisin ja lauantaisin
| = ei pysähdy

Linja 12  Turku - Oripää - Säkylä                        Sivu 2

Vuoro                1      7
Oripää .......... 6.35   0.25
Virttaa ......... 6.50     |
Säkylä .......... 7.10   0.55
