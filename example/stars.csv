id,ra,dec,pm_ra,pm_dec,brightness
Dubhe,165.9320,61.7510,-134,-35,19200
Merak,165.4603,56.3824,81,33,11300
Phecda,178.4577,53.6948,108,11,10600
Megrez,183.8565,57.0326,104,8,4700
Alioth,193.5073,55.9598,112,-8,19600
Mizar A,200.9814,54.9254,119,-26,12800
Mizar B,200.9847,54.9218,114,-26,2800
Alcor,201.3064,54.9880,120,-16,2500
Alkaid,206.8852,49.3133,-121,-15,18000
78 UMa,195.1825,56.3663,108,3,1100
83 UMa,205.1845,54.6816,-19,-10,1400
Groombridge 1830,178.2449,37.7187,4004,-5813,260
