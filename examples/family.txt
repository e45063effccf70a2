# Name, birth year, then AGE:HEIGHT for each birthday that was measured.
Nana Rosa, 1951, 2:34in 4:41in 5:44in 7:49.5in 8:51.5in 11:58in 13:62.5in 16:64in, dress
Grandpa Joe, 1952, 3:96 6:115 7:120.5 10:136 14:160 15:170 18:179
Miriam, 1979, 1:75 2:87 3:95.5 4:101 5:108 6:115 7:120.5 9:137 10:144 12:156 14:164 17:167, dress
Uncle Ben, 1982, 1:77 2:86 4:103 7:122 8:127 12:149 13:158 16:176 18:181
Kit, 2017, 1:76 2:88.5 3:97 4:103 5:109 6:114 7:119 8:125.5 9:131
