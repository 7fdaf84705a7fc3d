id;item;price
1;"Bolt; zinc";1,50
2;"Nut;0,20
3;Washer;0,05
4;"Pipe, 5"" long";12,00
