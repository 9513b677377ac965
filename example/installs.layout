current    *.dat
temporary  *.dat.tmp .*.dat.??????
backup     *.dat.bak *.dat~

header
  magic     marker WIRE
  records   u32le count
record
  home      text 8 zero-padded household
  date      u32le 20200101..20991231
  sockets   u8 0..40
  meter     text 10
  notes     text 20 zero-padded optional
  check     crc32le
