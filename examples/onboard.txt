XXXXXXXXXXXXXXXXXXXXXX
XXXXXXXXXXXXXXXXXXXXXX
XXXXXXXX.....XX.....XX
XXXXXXXXX...........XX
XXXXXXXXX...........XX
XXXXXXXXX...........XX
XXXXXXXX...........XXX
XXXXXXXX..........XXXX
XXXXXXXXXXXXXXXXXXXXXX
XXXXXXXXXXXXXXXXXXXXXX
