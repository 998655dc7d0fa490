flow,methane,carbon_dioxide,nitrogen,oxygen
600,96,2,1.5,0.5
620,96.2,1.9,1.4,0.5
