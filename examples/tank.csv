name,radius,area,volume,density
Ann,5.0,78.5,942,796
Ben,4,50.3,603,1244
Cho,,80,960,78.1
Dee,5,78.5,0,750
