@note An invented register, typed exactly as written.
@columns No: number | Species: words | Locality: place | Collector | Date: date
@date-order day-first
@years 1880-1899
@missing-year above
@missing-month above

@page 12
@heading Collector: A. Ley | Date: 1887
101      | Quercus robur    | Keswik            | "        | 3 May
102-4    | " petraea        | same place        | "        | 4
[x] 105  | Betula nana      | Ben Lawers        | J. Dunn  | 9 June
105      | " "              | "                 |          | June
[+] 105a | Salix herbacea   | Helvellyn         | E. Todd  | 2.viii.91

@page 13
106      | " cerris         | [illegible]       | J. Dunn  | "
107      | Ulmus glabra     | "                 | do.      | 12 July
108      | "                | same place as 103 | do.      | 14 " "
