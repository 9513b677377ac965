east/monday.dat: whole, 2 records

east/tuesday:
  east/tuesday.dat      2027-01-05T16:00:00Z  ends in zeros; good for 478 of 572 bytes, 10 records
  east/tuesday.dat.bak  2027-01-05T10:00:00Z  whole, 9 records
  Keep east/tuesday.dat.bak.
  Newer records that can still be read:
    east/tuesday.dat at byte 431:  home=HH-20  date=20270105  sockets=6  meter=M-00000020  notes=roof needs a mast

west/tuesday:
  west/tuesday.dat.tmp  2027-01-05T11:50:00Z  cut short; good for 102 of 120 bytes, 2 records
  west/tuesday.dat      2027-01-05T11:20:00Z  whole, 2 records
  Keep west/tuesday.dat.

Collect again from 2 households:
  HH-21  damaged in east/tuesday.dat at byte 478
  HH-33  damaged in west/tuesday.dat.tmp at byte 102

Lost with no trace of the household:
  east/tuesday  at least 1 record

Surveyed 3 groups of files: 1 sound, 2 to look at.
