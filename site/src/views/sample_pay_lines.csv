Worker,Chart,Week of,Paid as,Premium %,Minutes,Rate,Pay
Amara Okafor,Current,2027-03-29,Night,25.00,1800,24.50,918.75
"Amara Okafor","Current","2027-03-29","Night + Weekend","75.00","330","24.50","235.81"
"Amara Okafor","Current","2027-03-29","Night + Holiday","125.00","120","24.50","110.25"
Ben Kowalski,Current,2027-03-29,Plain time,0.00,1800,22.00,660.00
Ben Kowalski,Current,2027-03-29,Weekend,50.00,450,22.00,247.50
Carmen Ruiz,Current,2027-03-29,Plain time,0.00,1800,23.25,697.50
Carmen Ruiz,Current,2027-03-29,Holiday,100.00,450,23.25,348.75
Dev Patel,Current,2027-03-29,Plain time,0.00,240,26.40,105.60
Dev Patel,Current,2027-03-29,Night,25.00,97,26.40,53.35
Dev Patel,Current,2027-03-29,Weekend,50.00,480,26.40,316.80
"Dev Patel","Current","2027-03-29","Night + Weekend","75.00","870","26.40","669.90"
Dev Patel,Current,2027-04-05,Night,25.00,338,26.40,185.90
Elin Berg,Current,2027-03-29,Plain time,0.00,1800,21.80,654.00
Femi Adeyemi,Current,2027-03-29,Plain time,0.00,2400,28.10,1124.00
Femi Adeyemi,Current,2027-03-29,Overtime,50.00,60,28.10,42.15
Femi Adeyemi,Current,2027-03-29,Weekend,50.00,300,28.10,210.75
Grace Liu,Current,2027-03-29,Plain time,0.00,360,22.75,136.50
Grace Liu,Current,2027-03-29,Night,25.00,1215,22.75,575.86
Grace Liu,Current,2027-03-29,Holiday,100.00,120,22.75,91.00
"Grace Liu","Current","2027-03-29","Night + Holiday","125.00","105","22.75","89.58"
Hugo Martin,Current,2027-03-29,Plain time,0.00,300,19.60,98.00
Hugo Martin,Current,2027-03-29,Weekend,50.00,1350,19.60,661.50
Ines Duarte,Current,2027-03-29,Night,25.00,900,25.00,468.75
"Ines Duarte","Current","2027-03-29","Night + Weekend","75.00","570","25.00","415.63"
Ines Duarte,Current,2027-04-05,Night,25.00,330,25.00,171.88
Jonas Weber,Current,2027-03-29,Plain time,0.00,1590,23.90,633.35
Jonas Weber,Current,2027-03-29,Night,25.00,360,23.90,179.25
Jonas Weber,Current,2027-03-29,Overtime,50.00,90,23.90,53.78
Jonas Weber,Current,2027-03-29,Holiday,100.00,360,23.90,286.80
"Jonas Weber","Current","2027-03-29","Night + Holiday","125.00","90","23.90","80.66"
Kiri Tane,Current,2027-03-29,Plain time,0.00,1800,20.40,612.00
Kiri Tane,Current,2027-03-29,Night,25.00,240,20.40,102.00
Kiri Tane,Current,2027-03-29,Weekend,50.00,450,20.40,229.50
Lena Novak,Current,2027-03-29,Plain time,0.00,1920,27.30,873.60
Amara Okafor,Proposed,2027-03-29,Night,30.00,2130,24.50,1130.68
"Amara Okafor","Proposed","2027-03-29","Night + Holiday","130.00","120","24.50","112.70"
Ben Kowalski,Proposed,2027-03-29,Plain time,0.00,2130,22.00,781.00
Ben Kowalski,Proposed,2027-03-29,Weekend,50.00,120,22.00,66.00
Carmen Ruiz,Proposed,2027-03-29,Plain time,0.00,1320,23.25,511.50
Carmen Ruiz,Proposed,2027-03-29,Night,30.00,480,23.25,241.80
Carmen Ruiz,Proposed,2027-03-29,Holiday,100.00,330,23.25,255.75
"Carmen Ruiz","Proposed","2027-03-29","Night + Holiday","130.00","120","23.25","106.95"
Dev Patel,Proposed,2027-03-29,Plain time,0.00,120,26.40,52.80
Dev Patel,Proposed,2027-03-29,Night,30.00,555,26.40,317.46
Dev Patel,Proposed,2027-03-29,Weekend,50.00,1012,26.40,667.92
Dev Patel,Proposed,2027-04-05,Night,30.00,338,26.40,193.34
Elin Berg,Proposed,2027-03-29,Plain time,0.00,1800,21.80,654.00
Femi Adeyemi,Proposed,2027-03-29,Plain time,0.00,2280,28.10,1067.80
Femi Adeyemi,Proposed,2027-03-29,Overtime,50.00,180,28.10,126.45
Femi Adeyemi,Proposed,2027-03-29,Weekend,50.00,300,28.10,210.75
Grace Liu,Proposed,2027-03-29,Night,30.00,1575,22.75,776.34
"Grace Liu","Proposed","2027-03-29","Night + Holiday","130.00","225","22.75","196.22"
Hugo Martin,Proposed,2027-03-29,Plain time,0.00,577,19.60,188.49
Hugo Martin,Proposed,2027-03-29,Night,30.00,60,19.60,25.48
Hugo Martin,Proposed,2027-03-29,Weekend,50.00,1013,19.60,496.37
Ines Duarte,Proposed,2027-03-29,Night,30.00,900,25.00,487.50
Ines Duarte,Proposed,2027-03-29,Weekend,50.00,570,25.00,356.25
Ines Duarte,Proposed,2027-04-05,Night,30.00,330,25.00,178.75
Jonas Weber,Proposed,2027-03-29,Plain time,0.00,1470,23.90,585.55
Jonas Weber,Proposed,2027-03-29,Night,30.00,360,23.90,186.42
Jonas Weber,Proposed,2027-03-29,Overtime,50.00,210,23.90,125.48
Jonas Weber,Proposed,2027-03-29,Holiday,100.00,360,23.90,286.80
"Jonas Weber","Proposed","2027-03-29","Night + Holiday","130.00","90","23.90","82.46"
Kiri Tane,Proposed,2027-03-29,Plain time,0.00,1320,20.40,448.80
Kiri Tane,Proposed,2027-03-29,Night,30.00,720,20.40,318.24
Kiri Tane,Proposed,2027-03-29,Weekend,50.00,330,20.40,168.30
"Kiri Tane","Proposed","2027-03-29","Night + Overtime","80.00","120","20.40","73.44"
Lena Novak,Proposed,2027-03-29,Plain time,0.00,1920,27.30,873.60
