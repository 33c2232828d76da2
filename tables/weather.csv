name,06,07,08,09,10,11,12,13,14,15,16,17,18
sunny,20,160,380,590,760,870,910,870,760,590,380,160,20
partly cloudy,10,110,270,420,540,600,560,480,400,310,200,80,10
cloudy,0,30,80,140,190,230,240,220,180,130,70,30,0
