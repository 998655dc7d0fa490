flow,methane,carbon_dioxide,nitrogen,oxygen
450,98.6,0.7,0.6,0.1
450,91,5,3.2,0.8
