name,price_ksh,panel_w,battery_wh,output_w
Taa 10,6500,10,35,15
Taa 20,12900,20,75,30
Nyumba 50,27500,50,160,60
Nyumba 100,48000,100,400,120
Familia 200,89000,200,900,300
Familia 400,165000,400,2000,600
