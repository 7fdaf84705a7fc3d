Sales, May

ID;Price ;Item
1;1,50;Bolt
2;0,20;"Nut; zinc"
